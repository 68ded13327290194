// What a guest expects to read at the end of a game, from her memory alone.
import ./guest { Memory, numbers }

pub fn true_ledger(memories: [Memory]) -> List<Text> {
  List.filled_by(memories.size, at => {
    Memory { holder, opened } = memories[at]
    var marks = ["[ ]", "[ ]", "[ ]", "[ ]"]
    marks[opened - 1] = "[✗]"
    marks[holder - 1] = "[●]"
    outcome = if holder == opened { "and there it was." } else { "but it was in {holder}. A lie!" }
    "Round {at + 1} {marks.join("")} You opened {opened}, {outcome}"
  })
}

pub fn true_verdict(memories: [Memory]) -> Text {
  numbers = List.filled_by(memories.size, at => at + 1)
  lies = numbers.filter(number => memories[number - 1].holder != memories[number - 1].opened)
  if lies.is_empty() { return "You never lied." }
  "You lied in round{if lies.size > 1 { "s" } else { "" }} {lies.map(lie => "{lie}").join(" and ")}."
}
