// excavate PHOTOS OVERLAPS
import cli
import io
import system
import ./survey { Survey }

// Builds models of an excavation from overlapping photographs.
data Options {
  photos: cli.File,    // a CSV file with the columns photo and stage
  overlaps: cli.File,  // a CSV file with the columns first, second and matches
}

Options is cli.Cli { photos as "PHOTOS", overlaps as "OVERLAPS" }

// Something that the user has to mend before any work can begin.
data CannotStart { message: Text }

fn read_survey(photos: Path, overlaps: Path) -> Survey {
  photo_rows = read_input(photos)
  overlap_rows = read_input(overlaps)
  listed = Survey.of_photos(photo_rows) catch e { fail CannotStart { message: "{photos}: {e}" } }
  listed.with_overlaps(overlap_rows) catch e { fail CannotStart { message: "{overlaps}: {e}" } }
}

fn read_input(path: Path) -> Text {
  io.read_text(path) catch e { fail CannotStart { message: "{e.unquoted()}" } }
}

fn complain(exit_code: u8, message: Str) -> u8 {
  io.report(exit_code, "excavate: {system.unquoted_line(message)}")
}

fn main() -> u8 {
  options = cli.read<Options>("excavate") catch e { return cli.report(e) }
  site = read_survey(options.photos.path(), options.overlaps.path()) catch e {
    return complain(2, e.message)
  }

  Console.print(site.size().with_noun("photograph", "photographs"))
  0
}
