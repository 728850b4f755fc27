// Says that the stored notebook couldn't be read, and offers what's left of it.
import browser
import icons { Icon }
import ../salvage

pub view Damage() {
  for text in salvage.texts {
    <div class="alert danger damage" role="alert">
      <div class="row">
        <span>
          <strong>"Your saved notebook couldn't be read."</strong>
          " The sample took its place. Download the damaged text to recover what you can."
        </span>
        <button class="small end" on.click={Files.download(File([text], "damaged-notebook.txt"))}>
          <Icon name={icons.download}/>"Download the damaged text"
        </button>
        <button class="small ghost" on.click={salvage.dismiss(text)}>"Dismiss"</button>
      </div>
    </div>
  }
}
