// How each warning looks above a screen, with what can be done about it. warnings.stet has their
// order, their words and where they go on paper.
import browser
import ../state
import ../under_way
import ./sorting_day { set_day }
import ./start_and_finish { UnderWayNotice }
import ./warnings { Warning, words_of }

pub view Notices() {
  for warning in Warning.all {
    if words_of(warning) is some(words) { <Notice warning={warning} words={words}/> }
  }
}

view Notice(warning: Warning, words: Str) {
  paper = warning.paper.class

  match warning {
    :unreadable_save => <div class="alert danger notice {paper}" role="alert">
      <p>{words}</p>
      <button class="small end screen-only" on.click={download_the_save()}>
        "Download what was saved"
      </button>
    </div>
    :tab_is_behind => <p class="alert danger behind-notice {paper}" role="alert">{words}</p>
    :waiting_in_a_sale | :unreadable_entries => <p
      class="alert danger tally-notice {paper}"
      role="alert"
    >
      {words}
    </p>
    :sorting_under_way => <UnderWayNotice class={paper}>
      <strong>"Sorting is under way."</strong>" {words}"
    </UnderWayNotice>
    :another_plan => <p class="alert danger {paper}" role="alert">{words}</p>
    :alike_tags => <div class="alert danger alike-notice {paper}">
      <p>
        "{words} "
        <span class="screen-only">
          "Under " <a href="/herd">"Herd"</a>
          ", keep one record with all its treatments, or retag one if they're two animals."
        </span>
      </p>
    </div>
    :made_up_herd => <p class="sample muted {paper}">
      <span class="badge">"Sample"</span>
      " {words} "
      <span class="screen-only">
        "Try the rules on it, or bring in your own under " <a href="/herd">"Herd"</a> "."
      </span>
    </p>
    :another_day => <div class="alert warning notice day-notice {paper}">
      <p>{words}</p>
      <button
        class="small screen-only"
        disabled={under_way.is_under_way}
        on.click={set_day(state.today)}
      >
        "Sort today"
      </button>
    </div>
  }
}

fn download_the_save() {
  text = state.saved_text() else return
  Files.download(File([text], "aparte-unreadable-{state.today}.txt"))
}
