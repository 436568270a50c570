// Runs `class` over an earlier run's files.
import file_details
import server/scenarios { main_host, read_file, run_command, write_file }
import ./class_command { class_file, parts, run_class }
import ./main { expect_failure, with_tool }

fn saved_class() -> List<Text?> { parts.map(part => class_file(7, part)) }

test "class replaces files of the same name, and leaves others alone" with scenarios {
  with_tool(() => {
    _ = run_class("Ada", "-s 7")
    fresh = saved_class()
    write_file("set/class-70-sheets.html", "old")
    _ = run_class("Ben\nCleo", "-s 7 -g hard")
    expect run_class("Ada", "-s 7").exit_code == 0 and saved_class() == fresh
    expect class_file(70, "sheets") == "old"

    expect run_class("Ben: tricky", "-s 7").exit_code == 2 and saved_class() == fresh
  })
}

// Failures

test "no sheets are left if the answers or the keys can't be saved" with scenarios {
  part = each("answers", "keys")
  with_tool(() => {
    write_file("set/class-7-sheets.html", "old")
    write_file("set/class-7-{part}.html/in-the-way", "")
    expect_failure(run_class("Ada", "-s 7"), 1, "class-7-{part}.html")
    expect class_file(7, "sheets") is none
  })
}

test "sheets that an earlier run left in the stand-in are emptied, even if this run fails"
    with scenarios {
  with_tool(() => {
    write_file("set/.class-7-sheets.draft", "old")
    write_file("set/class-7-keys.html/in-the-way", "")
    expect run_class("Ada", "-s 7").exit_code == 1
    expect read_file("set/.class-7-sheets.draft") == ""
  })
}

type Obstacle = folder | read_only | link

test "nothing changes if the earlier sheets are a folder, only for reading, or a link"
    with scenarios {
  obstacle = each(Obstacle.all)
  sheets: Path = "set/class-7-sheets.html"
  with_tool(() => {
    _ = run_class("Ada", "-s 7")
    main_host().run_function(() => match obstacle {
      :folder => {
        io.remove(sheets)
        io.make_folders(sheets)
      }
      :read_only => file_details.chmod(sheets, 0o444)
      :link => {
        io.rename(sheets, "set/kept.html")
        file_details.make_symlink("kept.html", sheets)
      }
    })

    before = saved_class()
    expect_failure(run_class("Ben", "-s 7"), 1, "class-7-sheets.html")
    expect saved_class() == before
  })
}

test "class exits with 1 if it can't make its folder" with scenarios {
  with_tool(() => {
    write_file("pupils.txt", "Ben")
    expect_failure(run_command("class taken pupils.txt"), 1, "taken")
  })
}

test "whatever fails, any sheets that are left match the answers and the keys" with scenarios {
  with_tool(() => {
    _ = run_class("Ada", "-s 7 -g easy")
    later = saved_class()
    _ = run_class("Ben", "-s 7")
    earlier = saved_class()
    write_file("pupils.txt", "Ada")

    outcome = simulate(() => run_command("class set pupils.txt -s 7 -g easy"))
    left = saved_class()
    expect left[2] is none or left == earlier or left == later
    if outcome.exit_code == 0 or outcome.stdout != "" { expect left == later }
  })
}

test "two classes that are saved at once don't get mixed" with scenarios {
  with_tool(() => {
    write_file("a.txt", "Ada: easy")
    write_file("b.txt", "Ben")
    scenarios.check_concurrent("class set a.txt -s 7", "class set b.txt -s 7")
  })
}

// Permissions

fn set_mode(path: Path, mode: Int) {
  main_host().run_function(() => file_details.chmod(path, mode))
}

fn mode_of(path: Path) -> Int? {
  main_host().run_function(() => file_details.metadata(path, follow: false)?.mode)
}

fn names_in(folder: Path) -> List<Text> { main_host().run_function(() => io.list_names(folder)) }

// The owner can always read and write, or the file wouldn't be replaced.
type Mode = Int where 0o600 <= it <= 0o777

test "every file that's replaced keeps its own permissions" (modes: [Mode; 3]) with scenarios {
  command = each("save set -s 7 -g easy", "class set pupils.txt -s 7 -g easy")
  with_tool(() => {
    write_file("pupils.txt", "Ada")
    _ = run_command(command)
    names = names_in("set")
    for at, name in names { set_mode("set/{name}", modes[at]) }
    expect run_command(command).exit_code == 0 and names_in("set") == names
    for at, name in names { expect mode_of("set/{name}") == modes[at] }
  })
}

test "whatever fails, private sheets are still private after the next run" with scenarios {
  command = "class set pupils.txt -s 7 -g easy"
  with_tool(() => {
    write_file("pupils.txt", "Ada")
    _ = run_command(command)
    set_mode("set/class-7-sheets.html", 0o600)
    main_host().run_function(() => io.sync("set/class-7-sheets.html"))

    _ = simulate(() => run_command(command))
    for name in names_in("set") {
      has_sheets = read_file("set/{name}") is some(file) and file.contains("Sheets for class")
      if has_sheets { expect mode_of("set/{name}") == 0o600 }
    }

    expect run_command(command).exit_code == 0
    expect mode_of("set/class-7-sheets.html") == 0o600
    expect names_in("set") == parts.map(part => "class-7-{part}.html")
  })
}
