// Takes the text out of HTML or XML, both as a browser shows it and with its tags in place.
import html
import unicode
import ./ascii { non_letters }
import ./plain_text { block_edge }
import ./sums

pub type Document {
  visible: Visible,
  in_place: InPlace,
  hidden: List<Text>,  // its comments, its scripts and the attributes that aren't layout
}

pub fn Document.new(source: Str) -> Document {
  var visible = Visible {}, in_place = InPlace {}, hidden = List<Text>(), open_tag = ""
  for token in html.tokenizer(source) {
    match token {
      :start(tag) => {
        for (name, value) in tag.attributes {
          if role_of(name) is not :layout { hidden.push(value) }
        }

        in_place.add_tag(tag.name, tag.attributes)
        visible.pass_tag(tag.name)
        open_tag = copy tag.name
      }
      :end(name) => {
        in_place.add_tag(name, [])
        visible.pass_tag(name)
        open_tag.clear()
      }
      :text(_) if open_tag == "style" => {}
      :text(text) => {
        in_place.add(text)
        if open_tag == "script" { hidden.push(text) } else { visible.add(text) }
      }
      :comment(comment) => {
        in_place.add("<!--{comment}-->")
        visible.pass_tag("")
        hidden.push(comment)
      }
    }
  }

  Document { visible, in_place, hidden }
}

// Passes on the visible text by itself, and then with the tags, descriptions, comments and scripts
// in their places, since a word in one may be near a number in another.
pub fn Document.each_form(self, add: fn(Str)) {
  add(@visible.joined)
  if @visible.digits_apart.size != @visible.joined.size { add(@visible.digits_apart) }
  if not is_same_text(@visible.apart, @visible.joined) { add(@visible.apart) }
  add(@in_place.whole)
  if @in_place.without_values is some(text) { add(text) }
}

// Passes on the parts in which another page may be quoted.
pub fn Document.each_quotable_part(self, add: fn(Str)) {
  add(@visible.joined)
  for text in @hidden { add(text) }
}

fn is_same_text(a: Str, b: Str) -> Bool {
  plain_text.simplify(a).trim() == plain_text.simplify(b).trim()
}

// A style sheet decides whether <span>4</span><span>7</span> is one number or two. So the text is
// kept in three forms.
type Visible {
  joined: Text = "",        // across such tags
  apart: Text = "",         // with a space for each
  digits_apart: Text = "",  // with a space only for those between two digits
  is_after_tag: Bool = false,
}

fn Visible.pass_tag(edit self, name: Str) {
  if starts_new_line(name) {
    @joined.push(block_edge)
    @digits_apart.push(block_edge)
    @apart.push(block_edge)
  } else {
    @apart.push(' ')
  }

  @is_after_tag = true
}

fn Visible.add(edit self, text: Str) {
  if @is_after_tag
      and is_digit(@joined.last_bytes(4).char_list().last())
      and is_digit(text.chars.first()) {
    @digits_apart.push(' ')
  }

  @joined.add(text)
  @apart.add(text)
  @digits_apart.add(text)
  @is_after_tag = false
}

fn is_digit(char: Char?) -> Bool { unicode.digit_value(char else return false) is not none }

// The digits of a data file's values may push a word away from a number. So a page that has such
// values is also kept without their numbers.
type InPlace { whole: Text = "", without_values: Text? = none }

fn InPlace.add(edit self, text: Str) {
  @whole.add(text)
  if edit @without_values is some(shorter) { shorter.add(text) }
}

fn InPlace.add_tag(edit self, name: Str, attributes: [(Text, Text)]) {
  has_value = attributes.any(((key, _)) => role_of(key) is :data_value)
  if has_value and @without_values is none { @without_values = @whole }

  write_tag(edit @whole, name, attributes, role => role is not :layout)
  if edit @without_values is some(shorter) {
    write_tag(edit shorter, name, attributes, role => role is :description)
  }
}

// Only some attributes keep their numbers, since those in the rest of a tag are mostly layout.
fn write_tag(edit text: Text, name: Str, attributes: [(Text, Text)], keeps: fn(Role) -> Bool) {
  text.push('<')
  add_without_numbers(edit text, name)
  for (attribute, value) in attributes {
    add_without_numbers(edit text, attribute)
    if keeps(role_of(attribute)) {
      text.add("\"{value}\"")
    } else {
      add_without_numbers(edit text, value)
    }
  }

  text.push('>')
}

fn add_without_numbers(edit text: Text, markup: Str) {
  for word in markup.split_in(non_letters) {
    if word.is_empty() or sums.number_word(word.lower_ascii()) is not none { continue }
    if not text.ends_with("<") { text.push(' ') }
    text.add(word)
  }
}

// What an attribute holds.
type Role =
  | description  // text for people, whose numbers are in every form that has the tags
  | data_value   // a data file's value, whose numbers are left out of one of those forms
  | layout       // anything else, whose numbers are left out of both

// The tokenizer puts names in lower case, so SDMX's OBS_VALUE ends in "value" too. A plain `value`
// is a description, since it's what a form's field or button shows.
fn role_of(attribute: Str) -> Role {
  match attribute {
    "alt" | "title" | "content" | "placeholder" | "label" | "summary" | "srcdoc" | "value" =>
      :description
    _ if attribute.starts_with("data-") or attribute.starts_with("aria-") => :description
    _ if attribute.ends_with("value") => :data_value
    else => :layout
  }
}

const block_tags: Set<Text> = Set.of(
  """
    address article aside blockquote br caption dd details div dl dt figcaption figure footer form
    h1 h2 h3 h4 h5 h6 header hr li main nav ol option p pre section summary table td text th title
    tr ul
    """.words()
    .map(word => Text(word))
)

fn starts_new_line(tag: Str) -> Bool { block_tags.has(tag) }
