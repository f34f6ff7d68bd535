// Where in the play a speech is, and how that's written in a citation.

pub table Section | title: Str  | short_title: Str {
  prologue        | "Prologue"  | "Pro"
  induction       | "Induction" | "Ind"
  epilogue        | "Epilogue"  | "Epi"
}

// A place in the play. A heading is one too, with just the parts that it names.
pub data Place { act: Int? = none, section: Section? = none, scene: Int? = none }

// The place that a heading leads to from this one.
pub fn Place.after(self, heading: Place) -> Place {
  if heading.act is not none { return heading }
  match heading.section {
    // An act may open with a prologue of its own.
    some(:prologue) if @scene is none => Place { ..heading, act: @act }
    some(_) => heading
    // Of the sections, only an induction is divided into scenes.
    none if @section == :induction => Place { ..heading, section: :induction }
    none => Place { ..heading, act: @act }
  }
}

// As in "Act 1, Scene 5".
pub fn Place.title(self) -> Text {
  var parts = List<Text>()
  if @act is some(act) { parts.push("Act {act}") }
  if @section is some(section) { parts.push(section.title) }
  if @scene is some(scene) { parts.push("Scene {scene}") }
  if parts.is_empty() { "No act or scene" } else { parts.join(", ") }
}

// As in "1.5".
pub fn Place.short_title(self) -> Text {
  var parts = List<Text>()
  if @act is some(act) { parts.push("{act}") }
  if @section is some(section) { parts.push(section.short_title) }
  if @scene is some(scene) { parts.push("{scene}") }
  parts.join(".")
}
