// README.md's examples run as shown, and it lists every refusal.
import server/scenarios
import ./client { send, with_server }
import ./refusal { Refusal }

with scenarios

const readme: [u8] = embed "../README.md"

const request_mark = "    > "
const reply_mark = "    < "

fn lines_marked(section: Str, mark: Str) -> List<Text> {
  section.lines().filter_map(line => "{try line.strip_prefix(mark)}\n")
}

test "each section's example gets the replies that it shows, from a new server" {
  text = readme.utf8_lossy()
  examples = text.split_text("\n#").filter(section => section.contains(request_mark))
  expect not examples.is_empty()

  example = examples[each(0..examples.size)]
  with_server(() => {
    expect lines_marked(example, request_mark).map(line => send("a", line))
      == lines_marked(example, reply_mark)
  })
}

test "every refusal is in the table of errors" {
  expect readme.contains("\n| `{each(Refusal.all).name}` |")
}
