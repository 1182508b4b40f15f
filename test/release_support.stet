// What the scripts that release a user's program have in common.
import exec
import io

// Makes an empty program, adds this package as README.md says, and releases it with this source.
// Returns what the released program prints.
pub fn release_and_run(source: Str) -> Text {
  package = io.real_path(".")
  io.with_temp_folder(folder => {
    project: Path = "{folder}/caller"
    stet(folder, ["new", "caller", "tool", "empty"])
    stet(project, ["add", package, "local/bitlinear"])
    io.save("{project}/src/main.stet", source)
    stet(project, ["release"])
    program: Path = "{project}/out/main"
    exec.output("{program.any_links()}", timeout: 1m)
  })
}

fn stet(folder: Path, args: [Text]) {
  run = exec.run("stet {exec.any_argument(args)}", exec.Start { folder })
  if run.code() != 0 {
    panic("stet {args[0]} failed:\n{run.unchecked_output.utf8_lossy()}{run.error.utf8_lossy()}")
  }
}
