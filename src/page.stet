// An A4 page, four units to the millimeter, and the colors and type that go on it.
import markup

pub const title = "Whose Iron Went Where"

pub const page_width = 840
pub const page_height = 1188
pub const center = page_width / 2
pub const margin = 48

// Each household has one of these, in the order of their spouts. They're all in a box of twelve.
pub table Pencil | label: Str    | tint: Str | line: Str {
  red            | "red"         | "#ee8f88" | "#b5372e"
  light_blue     | "light blue"  | "#b4def2" | "#3d8db3"
  yellow         | "yellow"      | "#f8e484" | "#a88c0c"
  purple         | "purple"      | "#c2a3dc" | "#71449b"
  light_green    | "light green" | "#c6e49c" | "#62932a"
  orange         | "orange"      | "#f9bc7a" | "#c46d10"
  dark_blue      | "dark blue"   | "#8ba6e0" | "#2c4c9c"
  pink           | "pink"        | "#f9cbe0" | "#c45c8c"
  dark_green     | "dark green"  | "#7dbd9c" | "#256e4b"
  brown          | "brown"       | "#c4a184" | "#77502f"
}

pub fn pencil(household: Size) -> Pencil { Pencil.all[household] }

pub const style: Html = embed "art/style.svg"

pub fn document(name: Str, content: Html) -> Text {
  svg: Html = """
    <svg xmlns="http://www.w3.org/2000/svg" width="210mm" height="297mm" viewBox="0 0 {page_width} {page_height}">
    <title>{name}</title>
    {style}<rect width="{page_width}" height="{page_height}" fill="#fff"/>
    {content}</svg>

    """

  svg.xml()
}

// One line of text. `class` names its styles, which are in art/style.svg, or in art/booklet.html if
// only a booklet uses them. Some classes have no style, and only let the tests find the text.
pub fn text(x: Int, y: Int, class: Str, words: Str) -> Html {
  "<text class='{class}' x='{x}' y='{y}'>{words}</text>\n"
}

pub fn heading(headline: Str, subtitle: Str) -> Html {
  Html.join([
    text(center, 72, "title middle", headline),
    text(center, 98, "italic quiet middle", subtitle),
  ])
}
