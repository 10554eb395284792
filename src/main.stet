import cli
import io
import system
import ./advice
import ./design_file
import ./picture
import ./setup_list
import ./show

// Plans a domino display whose branches finish together. It saves an animated SVG of DESIGN as
// PICTURE, whose name has to end in .svg, and prints the setup list.
data Options {
  design: cli.File,
  picture: cli.File,
  tiles: Bool,  // also list every tile's place
}

Options is cli.Cli {
  design as "DESIGN", picture as "PICTURE", tiles as "-t --tiles"
}

// A run writes no file but the picture that she named, which ends in .svg and isn't her design.
claim never uses files except [files.read, io.save]

claim before io.save(saved, _) {
  any cli.read<Options>(_, _, _, _, _) returned options {
    saved == options.picture.path()
      and saved.display().lower_ascii().ends_with(".svg")
      and io.is_same_file(options.design.path(), saved) returned false
  }
}

table WrongPicture | message: Str {
  not_svg          | "the picture's name has to end in .svg"
  bad_link         | "the picture's name has to end in .svg, and so does the file that it links to"
  is_design        | "the picture would overwrite the design"
}

fn ends_in_svg(name: Str) -> Bool { name.lower_ascii().ends_with(".svg") }

fn report(exit_code: u8, message: Str) -> u8 {
  io.report(exit_code, "dominoes: {system.unquoted_line(message)}")
}

fn run(options: Options) {
  claim before io.save(_, _) { show.build returned _ }

  (source, target) = (options.design.path(), options.picture.path())
  if not ends_in_svg(target.display()) { fail WrongPicture.not_svg }
  show.Built { show: planned, shortage } = show.build(design_file.parse(io.read_text(source)))
  if io.is_same_file(source, target) { fail WrongPicture.is_design }

  // A save follows links, so the file that it would replace may have another name.
  if io.stat(target) is not none and not ends_in_svg(io.real_path(target)) {
    fail WrongPicture.bad_link
  }

  io.save(target, picture.draw(planned))

  // With a short stock this makes more plans, which is slow, so it waits for the picture.
  advised = advice.work_out(planned.design, planned.plan, shortage)
  io.with_stdout(add => {
    add(setup_list.write(planned, advised))
    if options.tiles { add("\n{setup_list.tile_table(planned)}") }
  })
}

fn main() -> u8 {
  options = cli.read<Options>("dominoes") catch e {
    // These are "-" and the empty name, which cli won't take for any file.
    if e.reason is :no_path and "{e.name}" == "PICTURE" {
      return report(2, WrongPicture.not_svg.message)
    }

    return cli.report(e)
  }

  run(options) catch e {
    return match e {
      design_file.Mistake { line: some(line), message } => report(1, "line {line}: {message}")
      design_file.Mistake(mistake) => report(1, mistake.message)
      show.Refusal(refusal) => report(1, refusal.message)
      WrongPicture(wrong) => report(2, wrong.message)
      io.Error(reason) => report(2, "{reason}")
    }
  }

  0
}
