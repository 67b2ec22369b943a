// The question that's asked before another painting takes the place of someone's own.
import widgets/dialog
import ../studio

pub fn may_replace(question: Str) -> Bool {
  if not studio.has_own_work() { return true }
  await dialog.confirm(
    question,
    detail: "It will replace the painting that's saved in this browser.",
    accept: "Open",
    decline: "Keep mine",
  )
}
