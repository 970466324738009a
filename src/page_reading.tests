// Reads a map back from its HTML, so that tests see what the user would. It uses none of the code
// that draws the map.
import html { Tag }

pub data Spot { x: Int, y: Int }
pub data Area { left: Int, top: Int, right: Int, bottom: Int }
pub data Square { area: Area, fill: Text, tip: Text = "" }
pub data Label { spot: Spot, text: Text = "" }

// `degrees` is how far the shape is turned clockwise.
pub data Arrow { tail: Spot, degrees: F64, shape: List<Spot> }

pub data Picture {
  caption: Text = "",
  view: Area? = none,
  squares: List<Square> = [],
  boxes: List<Area> = [],
  borders: List<Spot> = [],  // two ends for each line
  reach: List<Spot> = [],
  labels: List<Label> = [],
  rings: List<Spot> = [],
  arrows: List<Arrow> = [],
}

// `legend` has a color and its words for each item, and `key` has the same for arrows. `rows` are
// the table's.
pub data Page {
  pictures: List<Picture> = [],
  legend: List<(Text, Text)> = [],
  key: List<(Arrow, Text)> = [],
  rows: List<List<Text>> = [],
}

pub fn Area.middle(self) -> Spot { Spot { x: (@left + @right) / 2, y: (@top + @bottom) / 2 } }

pub fn Area.has(self, spot: Spot) -> Bool { @left < spot.x < @right and @top < spot.y < @bottom }

// The labels that no border separates from a spot.
pub fn Picture.labels_with(self, spot: Spot) -> List<Text> {
  beside = @labels.filter(label => {
    @borders.chunks(2).all(line => side_of(line, spot) == side_of(line, label.spot))
  })

  beside.map(label => label.text)
}

fn side_of(line: [Spot], spot: Spot) -> Int {
  [from, to] = line else panic("a line has two ends")
  ((to.x - from.x) * (spot.y - from.y) - (to.y - from.y) * (spot.x - from.x)).sign()
}

fn attribute(tag: Tag, name: Str) -> Str { tag.get(name) else panic("the tag has that attribute") }

fn numbers_in(text: Str) -> List<Int> {
  text.split_in(ascii_set(" ,()M")).filter_map(word => word.to_int())
}

fn spots_in(text: Str) -> List<Spot> {
  numbers_in(text).chunks(2).map(pair => Spot { x: pair[0], y: pair[1] })
}

fn area_from(numbers: [Int]) -> Area {
  [left, top, width, height] = numbers else panic("an area has four numbers")
  Area { left, top, right: left + width, bottom: top + height }
}

fn area_of(tag: Tag) -> Area {
  area_from(["x", "y", "width", "height"].flat_map(name => numbers_in(attribute(tag, name))))
}

fn arrow_of(tag: Tag) -> Arrow {
  (place, some(turn)) = attribute(tag, "transform").cut_text("rotate(") else panic("it's turned")
  degrees = turn.trim_suffix(")").to_float() else panic("a turn is a number")
  Arrow { tail: spots_in(place)[0], degrees, shape: spots_in(attribute(tag, "d")) }
}

fn Picture.add_shape(edit self, tag: Tag) {
  if tag.get("class") == "arrow" { return @arrows.push(arrow_of(tag)) }

  // Anything else that was transformed wouldn't be where its numbers say.
  expect tag.name == "text" or tag.get("transform") is none

  match tag.name {
    "svg" => @view = area_from(numbers_in(attribute(tag, "viewbox")))
    "rect" => if tag.get("fill") is some(fill) and fill != "none" {
      // A square that came after the marks would hide them.
      expect @boxes.is_empty() and @reach.is_empty()
      @squares.push(Square { area: area_of(tag), fill })
    } else {
      @boxes.push(area_of(tag))
    }
    "path" => @borders.append(spots_in(attribute(tag, "d")))
    "polygon" => @reach.append(spots_in(attribute(tag, "points")))
    "circle" => @rings.append(spots_in("{attribute(tag, "cx")},{attribute(tag, "cy")}"))
    "text" => {
      [x, y, ..] = numbers_in(attribute(tag, "transform")) else panic("a label has a place")
      @labels.push(Label { spot: Spot { x, y } })
    }
    else => {}
  }
}

fn Picture.add_text(edit self, inside: Str, text: Str) {
  match inside {
    "figcaption" => @caption.add(text)
    "title" => @squares[@squares.size - 1].tip.add(text)
    "text" => @labels[@labels.size - 1].text.add(text)
    else => {}
  }
}

pub fn read_page(source: Str) -> Page {
  var page = Page {}, picture: Picture? = none, inside = ""
  for token in html.tokenizer(source) {
    match token {
      :start(tag) => if tag.name == "figure" {
        picture = Picture {}
      } else if edit picture is some(open) {
        open.add_shape(tag)
        inside = tag.name
      } else {
        if tag.name == "rect" { page.legend.push((attribute(tag, "fill"), "")) }
        if tag.name == "tr" { page.rows.push([]) }
        if tag.name is "li" | "th" | "td" { inside = tag.name }
        if tag.get("class") == "arrow" {
          page.key.push((arrow_of(tag), ""))
          inside = "key"
        }
      }
      :text(text) => if edit picture is some(open) {
        open.add_text(inside, text)
      } else if inside == "li" {
        page.legend[page.legend.size - 1].1.add(text.trim())
      } else if inside == "key" {
        page.key[page.key.size - 1].1.add(text.trim())
      } else if inside is "th" | "td" {
        page.rows[page.rows.size - 1].push(text)
      }
      :end(name) => {
        if name == inside or name == "li" { inside = "" }
        if name == "figure" {
          page.pictures.push(picture.take() else panic("a figure was open"))
        }
      }
      :comment(_) => {}
    }
  }

  page
}
