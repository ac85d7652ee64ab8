// Exits with 1 if it reports any findings or shifts, 2 if it couldn't check or retime, and
// otherwise 0.

import cli
import io
import system
import ./cuts
import ./episode { Episode }
import ./findings
import ./frames { Rate }
import ./input { BadLine }
import ./limits { BadLimits }
import ./plan { Plan }
import ./report
import ./speech
import ./srt
import ./sync { Sync }
import ./sync_report

// Checks subtitles for reading speed, line breaks and timing, and says what would mend each fault.
data Options {
  captions: cli.File,  // the subtitles, as a SubRip (.srt) file
  speech: cli.File,    // a CSV file with the start and end of each sentence or phrase
  cuts: cli.File,      // a file with the time of a picture cut on each line
  limits: cli.File,    // the studio's limits, as JSON
  language: Text,      // a language in the limits
  age: Text,           // one of that language's age groups
  fps: Text,           // 23.976, 29.97, 59.94, or a whole number up to 120
  retimed: Bool,       // print the subtitles with the suggested timings, in place of the report
  sync: Bool,          // first shift any captions that are out of sync with the speech
  as_timed: Bool,      // keep the captions' times, even if they're out of sync
} where not (sync and as_timed), "give --sync or --as-timed, but not both"

Options is cli.Cli { captions as "CAPTIONS", fps as "--fps RATE" }

data BadFile { message: Text }

// Captions are judged as they were written only if they're in sync, or that was asked for.
// Otherwise it takes --sync, and they're judged as shifted, below the list of shifts.
claim before judge(judged, chosen, heading) {
  any read_episode(options, _) returned episode {
    identical(chosen, options)
      and if options.as_timed or Sync(episode).is_in_place() {
        identical(judged, episode) and heading == ""
      } else {
        options.sync
          and Sync(episode).has_room()
          and identical(judged, Sync(episode).shifted())
          and heading == sync_report.list(Sync(episode))
      }
  }
}

// Captions are refused only if they're out of sync, and weren't to be shifted or couldn't be.
claim before refuse(found, chosen) {
  any read_episode(options, _) returned episode {
    identical(chosen, options)
      and identical(found, Sync(episode))
      and not options.as_timed
      and not found.is_in_place()
      and not (options.sync and found.has_room())
  }
}

claim never uses Stdout except [io.write_stdout, cli.read, cli.report]
claim never uses io.write_stdout except [judge, refuse]
claim never uses warn_of_findings except [judge]

fn main() -> u8 {
  // Once the files are read, it exits with 0 only if it has judged the captions.
  claim if result == 0 {
    after read_episode(_, _) returned _ { judge returned 0 }
  }

  options = cli.read<Options>("subcheck") catch e { return cli.report(e) }
  rate = Rate.read(options.fps) else return cli.report(
    cli.invalid("subcheck", "--fps must be 23.976, 29.97, 59.94, or a whole number from 1 to 120")
  )
  episode = read_episode(options, rate) catch e {
    return io.report(2, "subcheck: {system.unquoted_line(e.message)}")
  }

  if options.as_timed { return judge(episode, options) }
  found = Sync(episode)
  if found.is_in_place() { return judge(episode, options) }
  if options.sync and found.has_room() {
    return judge(found.shifted(), options, sync_report.list(found))
  }

  refuse(found, options)
}

fn refuse(found: Sync, options: Options) -> u8 {
  claim before io.write_stdout(output) {
    not options.retimed and output == sync_report.refusal(found).bytes + "\n".bytes
  }

  if options.retimed {
    io.print_error(sync_report.refusal(found))
    return 2
  }

  print_and_exit("{sync_report.refusal(found)}\n", 1)
}

// `heading` is the list that goes above the report, if the captions had to be shifted.
fn judge(episode: Episode, options: Options, heading: Str = "") -> u8 {
  // All that's printed is the report or the retimed subtitles, as was asked, of a plan for this
  // episode.
  claim before io.write_stdout(output) {
    output
      == if options.retimed {
        srt.write(Plan(episode).retimed_captions(), episode.limits.rate).bytes
      } else {
        heading.bytes + report.write(Plan(episode), findings.of(Plan(episode))).bytes
      }
  }

  // Only --retimed warns, and only of the findings that retiming leaves, if there are any.
  claim before warn_of_findings(count) {
    options.retimed and count > 0 and count == findings.left_by_retiming(findings.of(Plan(episode)))
  }

  // It doesn't exit with 0 in silence while such a finding is left.
  claim if result == 0 {
    findings.left_by_retiming(findings.of(Plan(episode))) == 0 or warn_of_findings called
  }

  plan = Plan(episode)
  subjects = findings.of(plan)
  if options.retimed {
    exit_code = print_and_exit(srt.write(plan.retimed_captions(), episode.limits.rate), 0)
    left = findings.left_by_retiming(subjects)
    if exit_code == 0 and left > 0 { warn_of_findings(left) }
    return exit_code
  }

  is_clean = heading.is_empty() and subjects.is_empty()
  print_and_exit(heading + report.write(plan, subjects), if is_clean { 0 } else { 1 })
}

fn print_and_exit(output: Str, exit_code: u8) -> u8 {
  io.write_stdout(output) catch e {
    return io.report(2, "subcheck: the output is incomplete: {e}")
  }

  exit_code
}

fn warn_of_findings(count: Int) {
  Log.line("subcheck: findings that retiming leaves: {count}. Run without --retimed to see them.")
}

fn read_episode(options: Options, rate: Rate) -> Episode {
  shown = read_lines(options.captions, text => srt.read(text, rate))
  heard = read_lines(options.speech, text => speech.read(text, rate))
  Episode(
    shown.content,
    heard.content,
    read_lines(options.cuts, text => cuts.read(text, rate, shown.times + heard.times)),
    limits.read(read_text(options.limits), options.language, options.age, rate) catch BadLimits(e) {
      fail BadFile { message: "{options.limits.text()}: {e.problem}" }
    },
  )
}

fn read_lines<T: Owned>(file: cli.File, parse: fn(Str) -> T fails BadLine) -> T {
  parse(read_text(file)) catch BadLine(e) {
    fail BadFile { message: "{file.text()}: line {e.line}: {e.problem}" }
  }
}

fn read_text(file: cli.File) -> Text {
  io.read_text(file.path()) catch e { fail BadFile { message: "{file.text()}: {e.reason}" } }
}
