// Drawn evidence for one computer, about the products in the sample catalog.
import random
import ./evidence { Evidence, Role }
import ./samples { link_to, seen }

pub type Title =
  | draw
  | plot
  | viewer
  | write
  | sheet
  | base
  | chat
  | basic
  | pro
  | complete
  | mystery

pub type Tag = a | b | c | d | e | f

pub table Numbering | text: Str {
  unknown           | ""
  one               | "1"
  two               | "2"
  minor             | "2.5"
  next_minor        | "2.6"
}

pub data Sketch {
  title: Title,
  is_capitalized: Bool,
  numbering: Numbering,
  tag: Tag,
  whole: Tag?,
  component: Tag?,
  role: Role?,
  is_correction: Bool,
}

pub fn Sketch.is_corrected_by(self, others: [Sketch]) -> Bool {
  not @is_correction and others.any(other => other.tag == @tag and other.is_correction)
}

pub fn files_of(sketches: [Sketch]) -> List<Evidence> {
  List.filled_by(sketches.size, at => {
    sketch = sketches[at]
    name: Text = if sketch.is_capitalized {
      sketch.title.name.upper_ascii()
    } else {
      sketch.title.name
    }

    Evidence {
      ..seen("file {at}", name, sketch.numbering.text),
      key: sketch.tag.name,
      role: sketch.role else :software,
      revision: Int(sketch.is_correction),
      belongs_to: if sketch.whole is some(tag) { [link_to(tag.name)] } else { [] },
      components: if sketch.component is some(tag) { [link_to(tag.name)] } else { [] },
    }
  })
}

// A generated list seldom has several releases of one product with links among them. This draws up
// to eight files, mostly software, about three products.
pub fn crowded_computer(edit rng: random.Rng) -> List<Sketch> {
  titles = List.filled_by(3, _ => one_of(Title.all, edit rng))
  List.filled_by(1 + rng.below(8), _ => Sketch {
    title: one_of(titles, edit rng),
    is_capitalized: rng.below(2) == 0,
    numbering: one_of(Numbering.all, edit rng),
    tag: one_of(Tag.all, edit rng),
    whole: if rng.below(3) == 0 { one_of(Tag.all, edit rng) } else { none },
    component: if rng.below(4) == 0 { one_of(Tag.all, edit rng) } else { none },
    role: if rng.below(8) == 0 { one_of(Role.all, edit rng) } else { none },
    is_correction: rng.below(8) == 0,
  })
}

pub fn one_of<T: Copy>(choices: [T], edit rng: random.Rng) -> T { choices[rng.below(choices.size)] }
