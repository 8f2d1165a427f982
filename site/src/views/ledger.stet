import ../session

pub view Ledger() {
  <dl class="ledger">
    <div><dt>"Purse"</dt><dd id="purse">"ƒ{session.now.purse}"</dd></div>
    <div><dt>"Dry acres"</dt><dd id="acres">{session.waters.drained().size}</dd></div>
  </dl>
}
