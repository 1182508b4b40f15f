// Releases README.md's examples as a user would. A user's release proves some of the package's
// claims again, and can fail where the package's own passes.
import io
import ./release_support { release_and_run }

const identity_list = """
  import local/bitlinear \{ Shape }

  fn main() \{
    Console.print("\{bitlinear.state_identity(Shape \{ words: 2, width: 64 }).to_program()}")
  }

  """

// What's inside each of the page's fenced blocks in this language.
fn blocks(page: Str, language: Str) -> List<Text> {
  page.split_text("```{language}\n").list()[1..].map(rest => "{rest.cut_text("```").0}")
}

fn check(source: Str, expected: Str) {
  printed = release_and_run(source)
  if printed != expected { panic("this program:\n{source}printed:\n{printed}") }
}

fn main() {
  readme = io.read_text("README.md")
  (examples, outputs) = (blocks(readme, "stet"), blocks(readme, "text"))
  if examples.size < 2 or outputs.size != examples.size { panic("an example is missing") }
  for at, example in examples { check(example, outputs[at]) }
  check(identity_list, "\n")
  Console.print("{examples.size + 1} programs are released, and print what they should")
}
