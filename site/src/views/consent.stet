// Opens another painting, asking first if it would take the place of someone's own.
import widgets/dialog
import ../card/painting { Painting }
import ../studio

// Returns false if the painting is already open, or they keep their own.
pub fn offer_painting(painting: Painting, question: Str) -> Bool {
  await studio.wait_for_recovery()
  if painting == studio.painting { return false }
  if studio.has_own_work() and not await agrees(question) { return false }
  studio.replace_painting(painting)
  true
}

fn agrees(question: Str) -> Bool {
  await dialog.confirm(
    question,
    detail: "It will replace the painting that's saved in this browser.",
    accept: "Open",
    decline: "Keep mine",
  )
}
