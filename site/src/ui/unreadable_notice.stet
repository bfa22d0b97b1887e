// Offers each saved text that can't be read, since it may be the only record of what's soldered.
import browser
import icons { Icon }
import widgets/dialog
import widgets/toasts
import ../saving/slots
import ../saving/unreadable

pub view UnreadableNotices() {
  for at, text in unreadable.texts key text {
    <section class="alert danger unreadable" role="alert">
      <p>
        if at == 0 and slots.source == :example {
          "The cockpit that was saved in this browser can't be read, so this is the example."
        } else {
          "A cockpit that was saved in this browser earlier can't be read."
        }
      </p>
      <div class="row">
        <button class="small" on.click={Files.download(File([text], "Unreadable cockpit.txt"))}>
          <Icon name={icons.download}/>"Download the text"
        </button>
        <button class="small ghost" on.click={ask_to_discard(text)}>"Discard it"</button>
      </div>
    </section>
  }
}

action ask_to_discard(text: Text) {
  skip if running

  is_agreed = await dialog.confirm(
    "Discard the text that can't be read?",
    detail: "Its {text.char_count().with_noun("character", "characters")} will be gone for good, with any record of what's soldered. Download it first if you want to keep it.",
    accept: "Discard",
    is_destructive: true,
  )
  if is_agreed and not unreadable.discard(text) {
    toasts.show(
      "The browser wouldn't change its storage, so the text is still there.",
      kind: :error,
    )
  }
}
