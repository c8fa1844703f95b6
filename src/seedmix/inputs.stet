// Reads the catalog and the request from their files.
import cli
import io
import json
import seedmix { Catalog, Request }
import ../catalog { is_repeat }
import ./problems { Problem }
import ./repeats

pub fn load_catalog(file: cli.File) -> Catalog { decode_catalog(file, contents_of(file)) }

pub fn load_request(file: cli.File) -> Request {
  contents = contents_of(file)
  json.decode_strict<Request>(contents) catch e { fail Problem.invalid_input(describe(file, e)) }
}

pub fn decode_catalog(file: cli.File, contents: [u8]) -> Catalog {
  json.decode_strict<Catalog>(contents) catch e {
    message = describe(file, e)
    if is_repeat(e) and repeats.find(contents) is some((first, second)) {
      fail Problem.invalid_input("{message}, as {first} and {second}")
    }

    fail Problem.invalid_input(message)
  }
}

fn contents_of(file: cli.File) -> List<u8> {
  io.read(file.path()) catch e { fail Problem.invalid_input("{e}") }
}

// By default the error hides the names in its path, but a species' name isn't private.
fn describe(file: cli.File, error: json.Error) -> LogLine {
  "{file}: {error.with_logged_path("{error.path}")}"
}
