import icons { Icon }
import widgets/menus
import ../rules/counts { totals }
import ../rules/issue { Issue, cover_date, issue_after, last_issue }
import ../rules/load { BundleSize }
import ../state/backups
import ../state/book { choose_issue }
import ../state/delivery { choose_bundle_size }
import ../state/printing

const bundle_sizes: List<BundleSize> = [10, 12, 20, 25, 50]

pub view Masthead() {
  <header>
    <div class="title">
      <img src="/tern.svg" alt="" width="52" height="52"/>
      <hgroup>
        <h1>"The Orrasay Tern"</h1>
        <p>"Handoff map · bundles of {delivery.bundle_size}"</p>
      </hgroup>
    </div>
    <IssuePicker/>
    <Tally/>
    <Settings/>
    <FileChooser/>
  </header>
}

view IssuePicker() {
  now = delivery.issue

  <div class="issue">
    <button
      class="icon"
      aria-label="Previous issue"
      disabled={now == 1}
      on.click={choose_issue(issue_after(now, -1))}
    >
      <Icon name={icons.chevron_left}/>
    </button>
    <select aria-label="Issue" value={now} on.change={choose_issue(value)}>
      for number in issue_after(now, -24)..=issue_after(now, 24) {
        <option value="{number}">"No. {number} · {cover_date(number)}"</option>
      }
    </select>
    <button
      class="icon"
      aria-label="Next issue"
      disabled={now == last_issue}
      on.click={choose_issue(issue_after(now, 1))}
    >
      <Icon name={icons.chevron_right}/>
    </button>
  </div>
}

view Tally() {
  live sums = totals(book.map, delivery.issue)

  <dl class="tally">
    <div><dt>"Paid copies"</dt><dd>"{@sums.paid}"</dd></div>
    <div class="after-equals"><dt>"On their way"</dt><dd>"{@sums.on_their_way}"</dd></div>
    <div class="after-plus" class.alarm={@sums.stranded > 0}>
      <dt>"Stranded"</dt><dd>"{@sums.stranded}"</dd>
    </div>
    <div class="slips"><dt>"Renewal slips"</dt><dd>"{@sums.slips}"</dd></div>
  </dl>
}

view Settings() {
  <menus.Menu class="icon settings" aria-label="Settings">
    view label() { <Icon name={icons.settings}/> }
    for size in bundle_sizes {
      <menus.RadioItem checked={size == delivery.bundle_size} on.click={choose_bundle_size(size)}>
        "Bundles of {size}"
      </menus.RadioItem>
    }
    <hr/>
    <menus.MenuItem on.click={printing.print()}>"Print the map"</menus.MenuItem>
    <menus.MenuItem on.click={backups.save_file()}>"Save to a file"</menus.MenuItem>
    <menus.MenuItem on.click={Window.click_match("#file-to-open", 0)}>
      "Open a file…"
    </menus.MenuItem>
    <menus.MenuItem on.click={backups.start_over()}>"Start over…"</menus.MenuItem>
  </menus.Menu>
}

view FileChooser() {
  // A new key replaces the field, so that the same file can be chosen again.
  var times_used = 0

  fn choose(chosen: [File]) {
    for file in chosen { backups.open_file(file) }
    @times_used += 1
  }

  <input
    type="file"
    id="file-to-open"
    aria-label="File to open"
    hidden
    key={@times_used}
    on.change={choose(event.files)}
  />
}
