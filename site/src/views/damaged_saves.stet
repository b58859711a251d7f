// A warning for each saved shop that couldn't be read.
import browser
import widgets/dialog
import ../saving

pub view DamagedSaves() {
  for i, text in saving.damaged_saves key text {
    <Warning text={text} number={if saving.damaged_saves.size > 1 { some(i + 1) } else { none }}/>
  }
}

view Warning(text: Str, number: Int?) {
  fn download() {
    suffix = number.map(it => "-{it}") else ""
    Files.download(File([text], "damaged-save{suffix}.json"))
  }

  <div class="alert warning" role="alert">
    <p>
      if number is some(it) { <strong>"Damaged save {it}. "</strong> }
      "A shop that was saved in this browser couldn't be read"
      if saving.is_standing_in { ", so this is the example" }
      ". That save is kept until you discard it, so you can repair it and open it again."
    </p>
    <div class="row">
      <button class="small" on.click={download()}>"Download the damaged save"</button>
      <button class="small" on.click={ask_to_discard(text)}>"Discard it"</button>
    </div>
  </div>
}

action ask_to_discard(text: Text) {
  skip if running

  is_sure = await dialog.confirm(
    "Discard the damaged save?",
    detail: "This can't be undone. To keep a copy, download it first.",
    accept: "Discard",
    is_destructive: true,
  )
  if is_sure { saving.discard_damaged(text) }
}
