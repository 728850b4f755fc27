type Deed = edit_text | edit_again | edit_whole | change_elsewhere | press(Step)

test "the steps go along a plain list of the texts since anything else made one" (
  deeds: List<Deed>,
) {
  var history = FieldHistory(), text = "first", was_editing = false
  var versions: List<Text> = ["first"], at = 0
  for number, deed in deeds {
    match deed {
      :edit_text | :edit_again | :edit_whole => {
        if deed == :edit_text { history.end_step() }
        history.record(text, "{number}", is_whole_step: deed == :edit_whole)
        text = "{number}"
        if deed != :edit_again or not was_editing { at += 1 }
        versions = versions[..at] + [text]
      }
      :change_elsewhere => {
        text = "{number}"
        (versions, at) = ([text], 0)
      }
      :press(step) => {
        text = history.step(step, text)?.text else text
        at = (at + if step == :undo { -1 } else { 1 }).clamp(0, versions.size - 1)
      }
    }

    was_editing = deed is :edit_text | :edit_again
    expect text == versions[at]
  }
}

test "undo and redo each put the caret at the edit that they concern" {
  var history = FieldHistory()
  history.record("a b", "a1 b", tail: 2)
  history.end_step()
  history.record("a1 b", "a1 b2", tail: 0)
  expect history.step(:undo, "a1 b2") == Version { text: "a1 b", tail: 0 }
  expect history.step(:undo, "a1 b") == Version { text: "a b", tail: 2 }
  expect history.step(:redo, "a b") == Version { text: "a1 b", tail: 2 }
  expect history.step(:redo, "a1 b") == Version { text: "a1 b2", tail: 0 }
}
