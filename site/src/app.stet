import icons { Icon }
import router
import widgets/toasts
import ./downloads
import ./views/export_step
import ./views/result { Result }
import ./views/steps { Steps }
import ./views/undo_keys
import ./work

// These are the only ways to a file or the clipboard, so a new one can't go unnoticed.
claim never uses Files.download except [
  downloads.save_table,
  downloads.save_audit,
  downloads.save_recipe,
]

claim never uses Clipboard.write except [export_step.copy_table]

task guard_the_work {
  run while work.can_undo

  await router.ask_before_leaving("This page stores nothing. Leave, and lose your work?")
}

view Page() {
  <div class="app" on.keydown={undo_keys.press(event)}>
    <Masthead/>
    <main>
      <Steps/>
      <Result/>
    </main>
    <toasts.ToastList/>
  </div>
}

view Masthead() {
  <header class="masthead">
    <h1><span class="logo" aria-hidden="true"></span>"Tables Safe to Publish"</h1>
    <p class="muted">
      <Icon name={icons.lock}/>"Your counts stay in this tab. Nothing is sent or stored."
    </p>
    <div class="history">
      <button
        class="small ghost"
        aria-label="Undo"
        disabled={not work.can_undo}
        on.click={work.go_back()}
      >
        <Icon name={icons.undo_2}/><span class="wide-only">"Undo"</span>
      </button>
      <button
        class="small ghost"
        aria-label="Redo"
        disabled={not work.can_redo}
        on.click={work.go_forward()}
      >
        <Icon name={icons.redo_2}/><span class="wide-only">"Redo"</span>
      </button>
    </div>
  </header>
}
