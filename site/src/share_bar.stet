// A labeled bar that shows a part of a whole.
import locale
import messages

// `whole` has to be above zero.
pub view ShareBar(part: Int, whole: Int, is_good: Bool = true, children: view()) {
  <div class="share">
    <span class="share-name">children()</span>
    <span class="share-figure muted">
      {say(:figure(part, whole, locale.percent(F64(part) / F64(whole))))}
    </span>
    <div class="rail">
      <div class="fill" class.is-good={is_good} style.width="{100 * part / whole}%"></div>
    </div>
  </div>
}

table Say                                      | text: Literal? {
  figure(part: Int, whole: Int, percent: Text) | `{part, number} of {whole, number} ({percent})`
}

Say is translated
