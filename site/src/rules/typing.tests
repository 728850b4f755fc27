type Deed = edit_text | edit_again | change_elsewhere | press(Step)

test "the steps go along a plain list of the texts since anything else made one" (
  deeds: List<Deed>,
) {
  var typing = Typing(), text = "first", was_editing = false
  var versions: List<Text> = ["first"], at = 0
  for number, deed in deeds {
    match deed {
      :edit_text | :edit_again => {
        if deed == :edit_text { typing.end_step() }
        typing.record(text, "{number}")
        text = "{number}"
        if deed == :edit_text or not was_editing { at += 1 }
        versions = versions[..at] + [text]
      }
      :change_elsewhere => {
        text = "{number}"
        (versions, at) = ([text], 0)
      }
      :press(step) => {
        text = typing.step(step, text)?.text else text
        at = (at + if step == :undo { -1 } else { 1 }).clamp(0, versions.size - 1)
      }
    }

    was_editing = deed is :edit_text | :edit_again
    expect text == versions[at]
  }
}

test "undo and redo each put the caret at the edit that they concern" {
  var typing = Typing()
  typing.record("a b", "a1 b", tail: 2)
  typing.end_step()
  typing.record("a1 b", "a1 b2", tail: 0)
  expect typing.step(:undo, "a1 b2") == Version { text: "a1 b", tail: 0 }
  expect typing.step(:undo, "a1 b") == Version { text: "a b", tail: 2 }
  expect typing.step(:redo, "a b") == Version { text: "a1 b", tail: 2 }
  expect typing.step(:redo, "a1 b") == Version { text: "a1 b2", tail: 0 }
}
