// Reads the documents, runs a command and chooses the exit code.
import cli
import file_details
import io
import system
import unix { Metadata }
import ./arguments {
  CheckOptions, Command, DraftOptions, FreezeOptions, ListOptions, RevisionNumber, texts,
}
import ./chains { Chain }
import ./documents { Amendment }
import ./drafts
import ./matching
import ./names
import ./reports
import ./set_aside
import ./surveys
import ./verdicts

const exit_ok: u8 = 0        // The folder passed, or the document was printed.
const exit_rejected: u8 = 1  // The chain or the folder isn't as it should be.
const exit_trouble: u8 = 2   // The command couldn't find out.

// Something in the input that leaves the command without an answer.
data Trouble { message: Text }

// The chain breaks before the revision that the command needs.
data BrokenChain { reason: Text }

fn read_document(
  file: cli.File,
  parse: fn([u8]) -> Amendment fails documents.Malformed,
) -> Amendment {
  text = io.read(file.path())
  parse(text) catch e {
    fail Trouble { message: "{file.text()}, line {e.line}: {e.message}" }
  }
}

fn refuse_beyond(latest: Int, amendments: [Amendment], files: [cli.File]) {
  claim succeeds == every amendment in amendments { amendment.number <= latest }

  at = amendments.find_where(amendment => amendment.number > latest) else return
  fail Trouble {
    message: "{files[at].text()}: amendment {amendments[at].number} is above --latest {latest}",
  }
}

fn read_chain(manifest: cli.File, amendments: [cli.File], latest: RevisionNumber?) -> Chain {
  // No amendment on the command line is dropped without breaking the chain.
  claim if succeeds and result.broken is none { result.revisions.size == amendments.size + 1 }

  // With --latest, an unbroken chain ends just there.
  claim if succeeds and result.broken is none and latest is some(due) { result.last() == due }

  original = read_document(manifest, documents.parse_manifest)
  later = amendments.map(file => read_document(file, documents.parse_amendment))
  if latest is some(due) { refuse_beyond(due, later, amendments) }
  var chain = chains.build(original, later) catch e {
    fail Trouble { message: "{manifest.text()}, line {e.line}: {chains.describe(e)}" }
  }

  if latest is some(due) { chain.expect_revision(due) }
  chain
}

fn metadata(path: Path) -> Metadata {
  file_details.metadata(path, true) else fail io.error(path, :missing)
}

fn identify_documents(manifest: cli.File, amendments: [cli.File]) -> List<Metadata> {
  [metadata(manifest.path())] + amendments.map(file => metadata(file.path()))
}

// The regular file that standard output goes to, if it goes to one. Fails if there's no telling,
// since a document that lists itself could never pass.
fn identify_output() -> Metadata? {
  output = metadata("/dev/stdout")
  if output.kind is :file { output } else { none }
}

fn check(folder: Path, manifest: cli.File, amendments: [cli.File], options: CheckOptions) -> u8 {
  // The report isn't told of a pass unless the comparison found one.
  claim before reports.check_report(_, verdict) {
    not verdict.passes or matching.passes returned true
  }

  // The exit code is the right one for the chain that was read, and for all that the survey found.
  claim if succeeds {
    any read_chain(original, later, due) returned chain {
      any surveys.survey(top, _, _) returned survey {
        identical(original, manifest)
          and identical(later, amendments)
          and due == options.latest
          and top == folder
          and result
            == if verdicts.should_pass(chain, survey, texts(options.ignore)) { 0 } else { 1 }
      }
    }
  }

  // With --latest, the revision that a folder passes as is that one.
  claim if succeeds and result == exit_ok and options.latest is some(due) {
    any read_chain(_, _, _) returned chain { chain.broken is none and chain.last() == due }
  }

  // The report that's printed names every file that was ignored.
  claim before print(text) {
    any read_chain(_, _, _) returned chain {
      any surveys.survey(_, _, _) returned survey {
        every path: Text {
          if set_aside.is_ignored(chain, survey, texts(options.ignore), path) {
            text.contains("  {names.spell(path)}\n")
          }
        }
      }
    }
  }

  // The claims above are all about the same survey and the same chain.
  claim surveys.survey.calls.size <= 1
  claim read_chain.calls.size <= 1

  chain = read_chain(manifest, amendments, options.latest)
  survey = surveys.survey(folder, identify_documents(manifest, amendments))
  verdict = verdicts.decide(chain, survey, texts(options.ignore))
  print(reports.check_report(chain, verdict))
  if verdict.passes { exit_ok } else { exit_rejected }
}

fn list(manifest: cli.File, amendments: [cli.File], options: ListOptions) -> u8 {
  chain = read_chain(manifest, amendments, none)
  revision = options.revision
  is_beyond_last = revision is some(wanted) and wanted > chain.last()
  if (revision is none or is_beyond_last) and chain.describe_break() is some(reason) {
    fail BrokenChain { reason }
  }

  if is_beyond_last {
    fail Trouble { message: "the latest revision is {chain.last()}" }
  }

  print(reports.listing(chain.contents_at(revision else chain.last())))
  exit_ok
}

fn freeze(folder: Path, options: FreezeOptions) -> u8 {
  // All that's printed is the manifest of what the survey found, and a refusal prints nothing.
  claim before print(text) {
    any surveys.survey(top, _, _) returned survey {
      top == folder and text == reports.listing(drafts.freeze(survey, texts(options.ignore)))
    }
  }

  claim if succeeds { result == 0 and print.calls.size == 1 }
  claim never uses Stdout except [print]
  claim never uses Console except [print]

  files = drafts.freeze(surveys.survey(folder, output: identify_output()), texts(options.ignore))
  print(reports.listing(files))
  exit_ok
}

fn draft(folder: Path, manifest: cli.File, amendments: [cli.File], options: DraftOptions) -> u8 {
  // All that's printed is the draft for an unbroken chain, and for what the survey found.
  claim before print(text) {
    any read_chain(original, later, due) returned chain {
      any surveys.survey(top, _, _) returned survey {
        identical(original, manifest)
          and identical(later, amendments)
          and due == options.latest
          and top == folder
          and chain.broken is none
          and text == reports.amendment_text(
            chain.revisions.size,
            drafts.draft(chain, survey, texts(options.ignore), options.undo),
          )
      }
    }
  }

  claim if succeeds { result == 0 and print.calls.size == 1 }
  claim if fails BrokenChain(_) { print never called }
  claim never uses Stdout except [print]
  claim never uses Console except [print]

  chain = read_chain(manifest, amendments, options.latest)
  if chain.describe_break() is some(reason) { fail BrokenChain { reason } }

  given = identify_documents(manifest, amendments)
  output = identify_output()
  if output is some(file) and given.any(document => document.is_same_file(file)) {
    fail Trouble { message: "standard output is one of the documents" }
  }

  survey = surveys.survey(folder, given, output)
  actions = drafts.draft(chain, survey, texts(options.ignore), options.undo)
  print(reports.amendment_text(chain.last() + 1, actions))
  exit_ok
}

fn print(text: Str) { io.with_stdout(add => add(text)) }

fn run(command: Command) -> u8 {
  match command {
    :check(folder, manifest, amendments, options) =>
      check(folder.path(), manifest, amendments, options)
    :list(manifest, amendments, options) => list(manifest, amendments, options)
    :freeze(folder, options) => freeze(folder.path(), options)
    :draft(folder, manifest, amendments, options) =>
      draft(folder.path(), manifest, amendments, options)
  }
}

// Any line break in the message is escaped, so that a file's name can't forge a second line.
fn report_one_line(exit_code: u8, message: Str) -> u8 {
  io.report(exit_code, "evidence: {system.unquoted_line(message)}")
}

fn exit_code_of(refusal: drafts.Refusal) -> u8 {
  match refusal {
    :output_listed(_) => exit_trouble
    :not_files(_) | :undos(_) | :withdraws_ignored(_) => exit_rejected
  }
}

// The only way to give up is to fail. Each failure gets its message and its exit code here.
fn main() -> u8 {
  claim never uses files except [files.read]

  run(arguments.read_command()) catch failure {
    match failure {
      cli.Error(error) => cli.report(error)
      io.Error(error) => report_one_line(exit_trouble, error.unquoted())
      Trouble(trouble) => report_one_line(exit_trouble, trouble.message)
      BrokenChain(broken) => report_one_line(exit_rejected, "the chain is broken: {broken.reason}")
      drafts.Refusal(refusal) => {
        // This may have a line for each path, and those paths are spelled safely already.
        io.print_error("evidence: {reports.refusal(refusal)}")
        exit_code_of(refusal)
      }
    }
  }
}
