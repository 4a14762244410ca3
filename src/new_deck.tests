// Reads a new deck back, for the tests that check what was written. It trims nothing, and shares no
// code with the program.

// A line such as "body text lines 2 of 8", and the paragraphs that follow it.
pub data Block {
  line: Int,
  // The position of its slide in the new deck.
  slide: Size,
  // The line's first word, and then the others.
  kind: Text,
  words: List<Text>,
  paragraphs: List<Text> = [],
}

pub data NewDeck { blocks: List<Block> }

pub fn NewDeck.new(source: Str) -> NewDeck {
  var blocks = List<Block>(), slide = Size(0)
  for at, line in source.lines() {
    if line.is_empty() {
      slide += 1
    } else if line == "    |" or line.starts_with("    | ") {
      edit owner = blocks.last() else panic("a deck begins with a slide")
      owner.paragraphs.push(line.trim_prefix("    |").trim_prefix(" "))
    } else if not line.starts_with("  # ") {
      var words = line.words().map(word => copy word)
      kind = words.remove(0)
      expect line.starts_with(if kind == "slide" { kind } else { "  {kind}" })
      blocks.push(Block { line: at + 1, slide, kind, words })
    }
  }

  NewDeck { blocks }
}

// Returns the paragraphs of each slide, with slashes between them.
pub fn NewDeck.slides(self) -> List<Text> {
  @blocks
    .chunks_by(block => block.slide)
    .map(blocks => blocks.flat_map(block => block.paragraphs).join("/"))
}

pub fn NewDeck.layouts(self) -> List<Text> {
  @blocks.filter(block => block.kind == "layout").map(block => block.words.join(" "))
}

// Returns each title, repeated or not, with slashes between its paragraphs.
pub fn NewDeck.titles(self) -> List<Text> {
  @blocks
    .filter(block => block.kind is "title" | "repeated")
    .map(block => block.paragraphs.join("/"))
}

// Returns the file of each picture that was placed, and then its caption, with slashes between.
pub fn NewDeck.figures(self) -> List<Text> {
  var figures = List<Text>()
  for at, block in @blocks {
    if block.kind == "picture" { figures.push((block.words[1..] + @caption_at(at)).join("/")) }
  }

  figures
}

// Returns the text that's written under the picture, whether that's placed or not.
pub fn NewDeck.caption_of(self, file: Str) -> List<Text> {
  at = @blocks.find_where(block => block.words.last() == file) else panic("a picture is missing")
  @caption_at(at)
}

fn NewDeck.caption_at(self, picture: Size) -> List<Text> {
  caption = @blocks.get(picture + 1)
  @blocks[picture].paragraphs
    + if caption is some(block) and block.kind == "caption" { block.paragraphs } else { [] }
}
