// These tests run the real main on a simulated machine. The ones here are about its arguments and
// files. Those about what it prints have a file for each subject, and share the helpers below.
import file_details
import server/scenarios { CommandResult, main_host, read_file, run_command, write_file }
import ./samples { twins }

pub fn with_design(text: Str, scene: fn()) {
  scenarios.run(main, autostart: false, files: [("in", text)], scene)
}

pub fn expect_list(design: Str, list: Str) {
  with_design(design, () => {
    expect run_command("in out.svg") == CommandResult { stdout: list }
  })
}

pub fn expect_refusal(design: Str, message: Str) {
  with_design(design, () => {
    expect run_command("in out.svg")
      == CommandResult { exit_code: 1, stderr: "dominoes: {message}\n" }
    expect read_file("out.svg") is none
  })
}

test "a file that can't be read exits with 2" with scenarios {
  with_design(twins, () => {
    expect run_command("x out.svg")
      == CommandResult { exit_code: 2, stderr: "dominoes: \"x\": no such file or folder\n" }
  })
}

test "the picture is saved, but never over the design" with scenarios {
  with_design(twins, () => {
    expect run_command("in out.svg").exit_code == 0
    expect read_file("out.svg") is some(svg) and svg.count("<rect id=\"tile") == 83
    write_file("in.svg", twins)
    expect run_command("in.svg ./in.svg") == CommandResult {
      exit_code: 2,
      stderr: "dominoes: the picture would overwrite the design\n",
    }

    expect read_file("in") == twins and read_file("in.svg") == twins
  })
}

const wrong_name = CommandResult {
  exit_code: 2,
  stderr: "dominoes: the picture's name has to end in .svg\n",
}

test "a second design isn't taken for the picture" with scenarios {
  with_design(twins, () => {
    write_file("tree.txt", twins)
    expect run_command("in tree.txt") == wrong_name
    expect read_file("tree.txt") == twins
  })
}

table Ending | letters: Str | is_picture: Bool {
  lower      | ".svg"       | true
  upper      | ".SVG"       | true
  mixed      | ".sVg"       | true
  last       | ".txt.svg"   | true
  design     | ".txt"       | false
  raster     | ".png"       | false
  not_last   | ".svg.txt"   | false
  longer     | ".svgz"      | false
  spaced     | ".svg "      | false
  no_dot     | "svg"        | false
  of_folder  | ".svg/tree"  | false
}

test "a picture is saved if its name ends in .svg, and no other file is touched" with scenarios {
  ending = each(Ending.all)
  name = each("", "out", "a.svg/dé") + ending.letters
  before = each<Text?>(none, "hers")
  with_design(twins, () => {
    main_host().edit_disk(disk => { disk.folders["a.svg"] = true })
    if before is some(text) { write_file(name, text) }
    done = run_command("in '{name}'")
    if ending.is_picture {
      expect done.exit_code == 0 and read_file(name) is some(svg) and svg.starts_with("<svg")
    } else {
      expect done == wrong_name and read_file(name) == before
    }

    expect read_file("in") == twins
  })
}

test "a wrong name is refused before the design is looked at" with scenarios {
  (design, picture) = (each("in", "missing"), each("out.svg.txt", "in", "-", "''"))
  with_design("tile 1", () => { expect run_command("{design} {picture}") == wrong_name })
}

fn make_link(at: Str, target: Str) {
  main_host().run_function(() => {
    file_details.make_symlink(system.any_path(target), system.any_path(at)) catch e {
      panic("the link couldn't be made: {e}")
    }
  })
}

const wrong_link = CommandResult {
  exit_code: 2,
  stderr: "dominoes: the picture's name has to end in .svg, and so does the file that it links to\n",
}

test "a second design isn't replaced through a link that ends in .svg" with scenarios {
  with_design(twins, () => {
    write_file("tree.txt", twins)
    make_link("out.svg", "tree.txt")
    expect run_command("in out.svg") == wrong_link
    expect read_file("tree.txt") == twins
  })
}

test "through any links, the only file that's replaced is one that ends in .svg" with scenarios {
  ending = each(Ending.all)
  target = "hers{ending.letters}"
  between = each<Text?>(none, "between.svg", "between.txt")
  with_design(twins, () => {
    write_file(target, "hers")
    if between is some(link) { make_link(link, target) }
    make_link("out.svg", between else target)
    done = run_command("in out.svg")
    if ending.is_picture {
      expect done.exit_code == 0 and read_file(target) is some(svg) and svg.starts_with("<svg")
    } else {
      expect done == wrong_link and read_file(target) == "hers"
    }
  })
}

test "a link may lead to a picture that hasn't been made yet" with scenarios {
  with_design(twins, () => {
    make_link("out.svg", "new.svg")
    expect run_command("in out.svg").exit_code == 0
    expect read_file("new.svg") is some(svg) and svg.starts_with("<svg")
  })
}
