// The examples in README.md, in order, on the book that it gives.
import server/scenarios { run_command }
import ./setup { with_book }

const readme: Str = embed "../../README.md"

const indent = "    "
const prompt = "$ scorebook "

// Each run of indented paragraphs, without its indent.
fn examples() -> List<Text> {
  var found = List<Text>(), is_in_example = false
  for paragraph in readme.split_text("\n\n") {
    if paragraph.starts_with(indent) {
      text = paragraph.lines().map(line => "{line.trim_prefix(indent)}\n").join("")
      if is_in_example { found[found.size - 1].add("\n" + text) } else { found.push(text) }
    }

    is_in_example = paragraph.starts_with(indent)
  }

  found
}

test "README.md's examples run as they're shown" with scenarios {
  shown = examples()
  runs = shown.filter(example => example.starts_with(prompt))
  expect runs.size == 3
  with_book(shown[0], () => {
    for run in runs {
      (command, output) = run.trim_prefix(prompt).cut('\n')
      expect run_command(command.replace("match.txt", "book")).stdout == output
    }
  })
}
