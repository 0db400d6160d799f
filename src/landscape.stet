// The country behind the train. Nearer things slide past faster, which is what shows the speed.
import extra/tui { Frame, Style }
import ./camera { Camera }

// A strip of scenery that repeats along the line. A space in its art is transparent.
data Layer {
  art: List<Text>,
  // The height above the rail of its lowest row.
  base: Int,
  // How many columns the train covers while this moves by one.
  depth: Int,
  period: Int,
  style: Style,
}

const clouds = Layer {
  art: [
    "      .--.                                     _              ",
    "   .-(    ).                                 _( )_            ",
    "  (___.__)__)                               (_____)           ",
  ],
  base: 10,
  depth: 16,
  period: 83,
  style: Style { dim: true },
}

const skyline = Layer {
  art: [
    `                 _.--""--._                                           ♣♣         `,
    `       ♣   _.--""          ""-._        ♣ ♣        _.--""""--.____.--""""-._     `,
    `___.--""""                      ""--.________.--"""                         ""--.`,
  ],
  base: 7,
  depth: 5,
  period: 81,
  style: Style { color: :green, dim: true },
}

const telegraph_poles = Layer {
  art: ["┬┼┬", " │", " │", " │", " │", " │", " │"],
  base: 1,
  depth: 1,
  period: 47,
  style: Style { dim: true },
}

const grass = Layer {
  art: [`,,    "      .,   *      ""     ,      .  ,*`],
  base: -1,
  depth: 1,
  period: 53,
  style: Style { color: :green },
}

pub fn draw(edit frame: Frame, rail_row: Int, view: Camera) {
  for layer in [clouds, skyline, telegraph_poles, grass] {
    first = view.column_of(0).floor_div(layer.depth).floor_mod(layer.period) - layer.period
    top = rail_row - layer.base - layer.art.size + 1
    for left in first..frame.columns by layer.period {
      for row, line in layer.art { put_ink(edit frame, left, top + row, line, layer.style) }
    }
  }
}

fn put_ink(edit frame: Frame, left: Int, row: Int, line: Str, style: Style) {
  var column = left
  for char in line.chars {
    if char != ' ' { frame.put(column, row, "{char}", style) }
    column += 1
  }
}
