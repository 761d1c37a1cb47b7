// Where the animation goes: what `--out` may replace, and how it's written.
import cli
import file_changes
import io

const standard_output: Path = "/dev/stdout"

// The files that the animation must never replace.
pub table Clash | message: Str {
  piece         | "the animation would replace the piece: choose another --out"
  choir         | "the animation would replace the choir's file: choose another --out"
  cue_lists     | "standard output goes to the animation's own file: choose another file"
}

// A path that has been found to have no clash.
pub type OutFile { path: Path }

// Fails with a Clash, or with an io.Error if the files can't be compared.
pub fn OutFile.new(out: cli.File?, piece: cli.File, choir: cli.File?) -> OutFile {
  path: Path = if out is some(file) { file.path() } else { "guide.svg" }
  if io.is_same_file(piece.path(), path) { fail Clash.piece }
  if choir is some(file) and io.is_same_file(file.path(), path) { fail Clash.choir }

  // A pipe or a device isn't replaced, so it can take the cue lists too.
  if io.stat(path)?.kind == :file and io.is_same_file(path, standard_output) {
    fail Clash.cue_lists
  }

  OutFile { path }
}

// A pipe is written to. A file is replaced, whole or not at all.
pub fn OutFile.save(self, svg: Str) {
  if io.stat(@path)?.kind != :pipe {
    io.save(@path, svg)
  } else if io.is_same_file(@path, standard_output) {
    io.write_stdout(svg)  // Opening the pipe again would wait forever if its reader has left.
  } else {
    file_changes.create(@path).add(svg)
  }
}
