import icons { Icon }
import ./views/result { Result }

view Page() {
  <div class="app">
    <header class="masthead">
      <h1><span class="logo" aria-hidden="true"></span>"Tables Safe to Publish"</h1>
      <p class="muted wide-only">
        <Icon name={icons.lock}/>"Your counts stay in this tab. Nothing is sent or stored."
      </p>
    </header>
    <main>
      <section class="steps"></section>
      <Result/>
    </main>
  </div>
}
