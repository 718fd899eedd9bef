// A lesson's takeback.json, which says how to run its player.
import io
import json { Json }
import ./prompt { Prompt }
import ./trouble { Trouble }
import ./variable { Pattern }

type CommandLine = List<Text> where it.size > 0, "has to name a program"
type Positive = Int where it > 0

data SettingsFile is Json {
  player: CommandLine,
  variable: List<Text> = [],
  spares: Size = 3,
  prompt: Prompt?,
  quiet_ms: Positive = 300,
  timeout_seconds: Positive = 30,
  max_reply_bytes: Size = 1 << 20,
  confine: Bool = true,
}

pub data Settings {
  player: CommandLine,
  patterns: List<Pattern>,
  spare_count: Size,
  prompt: Prompt?,
  quiet: Duration,    // the silence that ends a reply, if the player may or may not be waiting
  timeout: Duration,  // the longest that a reply may take
  max_reply_bytes: Size,
  is_confined: Bool,
}

fn invalid(reason: Str) -> Trouble { Trouble { message: "takeback.json: {reason}" } }

fn parse_pattern(source: Str) -> Pattern {
  Pattern.parse(source) catch e { fail invalid("the pattern {json.quote(source)} {e.message}") }
}

fn parse(contents: [u8]) -> Settings {
  file = json.decode_strict<SettingsFile>(contents) catch e { fail invalid("{e}") }
  Settings {
    player: file.player,
    patterns: file.variable.map(source => parse_pattern(source)),
    spare_count: file.spares,
    prompt: file.prompt,
    quiet: Duration.from_ms(file.quiet_ms),
    timeout: Duration.from_seconds(file.timeout_seconds),
    max_reply_bytes: file.max_reply_bytes,
    is_confined: file.confine,
  }
}

pub fn Settings.read(lesson: Path) -> Settings { parse(io.read("{lesson}/takeback.json")) }
