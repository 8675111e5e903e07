// The backgrounds, inks and frames that a plan can have. The page offers them as "Paper".
import ./plan { Name }

pub table Finish | label: Str  | background: Literal | ink: Literal | frame: Literal | mat: Literal {
  parchment      | "Parchment" | "#f1e6cb"           | "#2f2419"    | "#53301c"      | "#27403a"
  blueprint      | "Blueprint" | "#17406f"           | "#f2f7ff"    | "#b48d58"      | "#f1ede2"
  gallery        | "Gallery"   | "#ffffff"           | "#16181b"    | "#1f2023"      | "#eeede9"
}

pub data Inks {
  station: Literal,
  level: Literal,
  buttock: Literal,
  water: Literal,
  topsides: Literal,
  bottom: Literal,
  alarm: Literal,
}

pub table inks(finish: Finish) -> Inks {
  :parchment => Inks { station: "#4a3826", level: "#2f6b4f", buttock: "#9c3b22", water: "#14609b", topsides: "#fbf5e4", bottom: "#ebcfae", alarm: "#b3201a" }
  :blueprint => Inks { station: "#f2f7ff", level: "#b3d3f5", buttock: "#f3e3b3", water: "#5fe3f0", topsides: "#1f4e84", bottom: "#12345c", alarm: "#ffab94" }
  :gallery   => Inks { station: "#2b2e33", level: "#1f8347", buttock: "#a8602a", water: "#0b6fc2", topsides: "#ffffff", bottom: "#eceef0", alarm: "#c21d1d" }
}

pub fn Finish.color_of(self, name: Name) -> Literal {
  match name {
    :station(_) => inks(self).station
    :level(_) => inks(self).level
    :buttock(_) => inks(self).buttock
    :centerline => @ink
    :waterline => inks(self).water
  }
}
