// wherebytes LAYOUT [FILE...]
//
// Exits with 1 for a damaged message, with 2 for a wrong option or layout, input that can't be read
// or a sample with no messages to compare, and with 3 if output was lost.
import cli
import io
import system
import ./comparison
import ./drops
import ./layout { Layout, max_message_size }
import ./message { Damage }
import ./reader { Framing }
import ./report
import ./schema { FileId, Schema }
import ./survey { Survey }

// Charges every byte of a stream of FlatBuffers messages to a field.
data Options {
  layout: cli.File,  // the messages' schema (.fbs)
  // the messages, each after its 32-bit size (default: standard input)
  files: List<cli.FileOrDash>,
  baselines: List<cli.FileOrDash>,  // compare with these earlier messages
  // estimate what removing this field would save, or with TABLE.FIELD/TABLE.FIELD, removing the
  // second only from the tables that the first holds
  drops: List<Text>,
  includes: List<cli.File>,  // a schema that the layout includes
  bare: Bool,                // each FILE is one message, with no size before it
}

Options is cli.Cli {
  layout as "LAYOUT",
  files as "FILE",
  baselines as "-b --baseline FILE",
  drops as "-d --drop TABLE.FIELD",
  includes as "-i --include SCHEMA"
}

// `start` is where the message begins in its file, and `number` counts from 1.
data BadMessage { file: Text, number: Int, start: Int, damage: Damage }

BadMessage is Shown {
  fn text(self) -> Text {
    "{@file}: message {@number}, byte {@start + @damage.at} of the file: {@damage.problem}"
  }
}

table CannotCompare | message: Str {
  one_stdin         | "the two samples can't both come from standard input"
  empty_baseline    | `the baseline ("before") has no messages`
  empty_input       | `the input ("now") has no messages`
}

fn read_schema(edit schema: Schema, file: cli.File) -> ignorable FileId {
  // A comment may be in any encoding.
  schema.add_file(file.text(), io.read(file.path()).utf8_lossy())
}

fn read_layout(options: Options) -> Layout {
  var schema = Schema {}
  for file in options.includes { read_schema(edit schema, file) }
  layout_file = read_schema(edit schema, options.layout)
  Layout(schema, layout_file)
}

// Buffers the next message, and returns its size with its prefix.
fn buffer_message(edit input: io.Reader, framing: Framing) -> Size {
  too_large = Damage { at: 0, problem: "a message can't be 2 GiB or larger" }
  if framing is :bare {
    size = input.fill(max_message_size + 1)
    if size > max_message_size { fail too_large }
    return size
  }

  _ = input.fill(framing.prefix_size)
  stated = input.buffered().le32(0)
    else fail Damage { at: 0, problem: "the input ends inside a message's size" }
  if stated > max_message_size { fail too_large }
  size = framing.prefix_size + stated
  found = input.fill(size)
  if found < size {
    fail Damage {
      at: 0,
      problem: "the message's size is {stated}, but only {found - framing.prefix_size} bytes follow",
    }
  }

  size
}

fn read_messages(edit survey: Survey, file: cli.FileOrDash?, framing: Framing) {
  var input = io.reader_or_stdin(file?.path()), number = 1, start = 0
  while input.fill(1) > 0 or (framing is :bare and number == 1) {
    {
      size = buffer_message(edit input, framing)
      survey.add(input.buffered()[..size], framing)
      input.skip(size)
      start += size
    } catch Damage(damage) {
      fail BadMessage { file: input.name, number, start, damage }
    }

    number += 1
  }
}

fn reads_stdin(files: [cli.FileOrDash]) -> Bool {
  files.is_empty() or files.any(file => file.path() is none)
}

fn read_sample(edit survey: Survey, files: [cli.FileOrDash], framing: Framing) {
  if files.is_empty() { read_messages(edit survey, none, framing) }
  for file in files { read_messages(edit survey, file, framing) }
}

fn run(options: Options) -> Text {
  is_comparing = not options.baselines.is_empty()
  var now = Survey(read_layout(options), options.drops, is_counting: is_comparing)
  framing: Framing = if options.bare { :bare } else { :size_prefixed }
  if not is_comparing {
    read_sample(edit now, options.files, framing)
    return report.text(now)
  }

  if reads_stdin(options.baselines) and reads_stdin(options.files) { fail CannotCompare.one_stdin }
  var before = copy now
  read_sample(edit before, options.baselines, framing)
  if before.tree.message_count == 0 { fail CannotCompare.empty_baseline }
  read_sample(edit now, options.files, framing)
  if now.tree.message_count == 0 { fail CannotCompare.empty_input }
  comparison.text(before, now)
}

fn stop(exit_code: u8, message: Str) -> u8 {
  io.report(exit_code, "wherebytes: {system.unquoted_line(message)}")
}

fn main() -> u8 {
  options = cli.read<Options>("wherebytes") catch e { return cli.report(e) }
  output = run(options) catch e {
    return match e {
      BadMessage(bad) => stop(1, bad.text())
      CannotCompare(reason) => stop(2, reason.message)
      io.Error(error) => stop(2, "{error.unquoted()}")
      schema.Mistake(mistake) => stop(2, mistake.text())
      drops.BadName(bad) => stop(2, bad.text())
      layout.NoRoot(missing) => stop(2, missing.text())
    }
  }

  io.with_stdout(add => add(output)) catch e { return stop(3, "output was lost: {e.text()}") }
  0
}
