// Releases a user's program that makes every call and relies on its claims. Whichever of the
// package's proofs only hold inside the package, this release fails.
import io
import ./release_support { release_and_run }

fn main() {
  source = io.read_text("test/callers/every_call.stet")
  printed = release_and_run(source.replace("import bitlinear", "import local/bitlinear"))
  if not printed.contains("void state(uint8_t s[2])") { panic("it printed:\n{printed}") }
  Console.print("a program that relies on every call is released")
}
