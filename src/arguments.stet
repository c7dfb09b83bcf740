// Reads the command line. The comments on the commands and their options are the text of --help.
import cli

// Checks a folder of test evidence against a manifest and its amendments.
pub type Command =
  // check a folder
  | check(folder: cli.File, manifest: cli.File, amendments: List<cli.File>, CheckOptions)
  // print a revision's files
  | list(manifest: cli.File, amendments: List<cli.File>, ListOptions)
  // print a folder's manifest
  | freeze(folder: cli.File, FreezeOptions)
  // print the amendment that takes the latest revision to what a folder holds
  | draft(folder: cli.File, manifest: cli.File, amendments: List<cli.File>, DraftOptions)

pub data CheckOptions {
  latest: RevisionNumber?,  // the revision that the chain must end at; the manifest is 0
  ignore: FileNames,        // ignore regular files of this name, unless a revision lists them
}

pub data ListOptions {
  revision: RevisionNumber?,  // which one, if not the latest; the manifest is 0
}

pub data FreezeOptions {
  ignore: FileNames,  // ignore regular files of this name
}

pub data DraftOptions {
  latest: RevisionNumber?,  // the revision that the given chain must end at; the manifest is 0
  undo: Bool,               // allow lines that reverse earlier amendments
  ignore: FileNames,        // ignore regular files of this name, unless a revision lists them
}

pub type RevisionNumber = Int where it >= 0

Command is cli.Cli
CheckOptions is cli.Cli { latest as "--latest N", ignore as "--ignore NAME" }
ListOptions is cli.Cli { revision as "-r --revision N" }
FreezeOptions is cli.Cli { ignore as "--ignore NAME" }
DraftOptions is cli.Cli { latest as "--latest N", ignore as "--ignore NAME" }

// AnyText lets a name begin with a dash.
pub type FileNames = List<cli.AnyText>
  where it.all(name => is_name_to_ignore(name.text())),
    "takes a file's name, which can't be empty, have a slash or begin with two dashes"

pub fn texts(given: FileNames) -> List<Text> { given.map(name => name.text()) }

fn is_name_to_ignore(name: Str) -> Bool {
  name != "" and not name.has('/') and not looks_like_option(name)
}

// What begins with two dashes is likely the next option, after a name that was forgotten.
fn looks_like_option(name: Str) -> Bool { name.starts_with("--") }

fn ignore_swallows_option() -> Bool {
  args = Env.args()
  for at, arg in args {
    if arg == "--" { break }
    if arg == "--ignore" and args.get(at + 1) is some(name) and looks_like_option(name) {
      return true
    }
  }

  false
}

// Fails for a request such as --help, too.
pub fn read_command() -> Command fails cli.Error {
  cli.read<Command>("evidence") catch error {
    if not ignore_swallows_option() { fail error }

    // The parser may blame the swallowed option's value instead, as an extra operand.
    fail cli.invalid(
      "evidence",
      "--ignore needs a name after it, which can't begin with two dashes",
    )
  }
}
