import ./game { Move }

// A whole game on the first coast. By the calm rules, it wins seven rings and ends with sixteen
// mills.
pub const moves: List<Move> = [
  :work(:dike, [
    175, 176, 177, 178, 198, 202, 221, 226, 244, 250, 268, 273, 292, 296, 316, 317, 318, 319,
  ]),
  :work(:mill, [250]),
  :work(:ditch, [249]),
  :wait,
  :wait,
  :work(:dike, [
    78, 79, 80, 81, 82, 106, 123, 130, 146, 154, 169, 192, 216, 240, 264, 312, 313, 314, 315,
  ]),
  :work(:mill, [146]),
  :wait,
  :work(:ditch, [170]),
  :work(:mill, [171]),
  :work(:mill, [225]),
  :work(:ditch, [172]),
  :work(:mill, [149]),
  :work(:ditch, [196]),
  :work(:ditch, [219]),
  :work(:ditch, [150]),
  :work(:ditch, [127]),
  :work(:ditch, [128]),
  :wait,
  :work(:dike, [155, 156, 157, 158, 182, 230, 254, 277, 300, 323, 343, 344, 345, 346]),
  :work(:mill, [319]),
  :work(:ditch, [295]),
  :work(:mill, [272]),
  :work(:ditch, [274]),
  :work(:ditch, [298]),
  :work(:ditch, [227]),
  :work(:ditch, [228]),
  :wait,
  :wait,
  :work(:mill, [152]),
  :work(:dike, [336, 359, 370, 382, 394, 406, 430, 431, 432, 433, 434, 435, 436, 460, 461, 462]),
  :work(:mill, [346]),
  :work(:ditch, [322]),
  :work(:mill, [299]),
  :work(:dike, [190, 191, 213, 236, 260, 284, 308, 332, 356, 380, 381]),
  :work(:ditch, [193]),
  :work(:mill, [216]),
  :work(:ditch, [369]),
  :work(:ditch, [392]),
  :work(:ditch, [415]),
  :work(:ditch, [414]),
  :work(:ditch, [390]),
  :work(:ditch, [389]),
  :work(:ditch, [388]),
  :work(:ditch, [387]),
  :wait,
  :work(:dike, [36, 37, 38, 39, 59, 63, 64, 65, 89, 90, 114, 138, 162, 186, 209, 232, 255]),
  :work(:ditch, [153]),
  :work(:mill, [154]),
  :work(:ditch, [386]),
  :work(:ditch, [385]),
  :wait,
  :work(:dike, [278, 302, 325, 349, 373, 396, 420, 442, 443, 464, 465]),
  :work(:ditch, [174]),
  :work(:mill, [198]),
  :work(:mill, [460]),
  :work(:ditch, [437]),
  :work(:mill, [414]),
  :work(:ditch, [384]),
  :work(:ditch, [347]),
  :work(:ditch, [239]),
  :work(:ditch, [262]),
  :work(:ditch, [286]),
  :work(:ditch, [222]),
  :work(:ditch, [131]),
  :work(:ditch, [108]),
  :wait,
  :work(:mill, [263]),
  :work(:ditch, [109]),
  :work(:ditch, [110]),
  :work(:ditch, [111]),
  :work(:ditch, [84]),
  :wait,
]
