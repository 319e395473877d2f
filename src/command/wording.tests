// The wording that many expected outputs share. None of it comes from the program, so that a slip
// there can't change both.
import server/scenarios { CommandResult }

pub fn refusal(exit_code: u8, message: Str) -> CommandResult {
  CommandResult { exit_code, stderr: "trees: {message}\n" }
}

pub fn shuffles_key(distances: Str, step: Str) -> Text { key(distances, step, "in the shuffles") }

pub fn independence_key(distances: Str, step: Str) -> Text {
  key(distances, step, "by chance alone")
}

fn key(distances: Str, step: Str, comparison: Str) -> Text {
  """
    Each mark is a distance, {distances} m in steps of {step} m. Within it there are:
      +  more neighbors than {comparison}   .  about as many
      -  fewer neighbors                       ?  too few centers to say
    """
}

pub const chart_legend = """
  The charts show Ripley's K as L - r, in meters. It's near 0 for trees scattered at random.
    ░  95% of the forests   o  the real plot, within that band   +  above it   -  below it
  """

const usual_columns = "species_a,species_b,distance_m,centers_a,centers_b,b_around_a,a_around_b,"
  + "k_m2,band_low_m2,band_high_m2,side,p_value"

pub const shuffles_header = "{usual_columns}\n"
pub const independence_header = "{usual_columns},against\n"
