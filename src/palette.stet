// The picture's colors, apart from those that belong to a single shape.
import ./piece { Bell }

pub const background = "#191b2b"
pub const white = "#fff"
pub const soft_text = "#c5c8de"
pub const hint_text = "#8d91b0"
pub const brass = "#f0c75a"     // the bells, and the title
pub const note_ink = "#14141f"  // a note's outline and name in the lanes
pub const uncovered = "#b3202f"

const shirts: List<Text> = ["#3f7cac", "#3e9c7a", "#c9803a", "#8467b5", "#c25b7c", "#6c8f3c"]
const sleeves: List<Text> = ["#5a97c7", "#58b795", "#e39b55", "#9f83d0", "#dc7797", "#88ab57"]
const skins: List<Text> = ["#f0c8a4", "#a9714b", "#e0ac80", "#7a4e32", "#f6d7bd"]
const hairs: List<Text> = ["#5b3a22", "#45343a", "#c9c5c0", "#9c5227"]

// A ringer's lanes are the color of their shirt.
pub fn shirt(ringer: Size) -> Text { shirts[ringer % shirts.size] }

pub fn sleeve(ringer: Size) -> Text { sleeves[ringer % sleeves.size] }

pub fn skin(ringer: Size) -> Text { skins[ringer % skins.size] }

pub fn hair(ringer: Size) -> Text { hairs[ringer % hairs.size] }

// Each pitch has a color, and those a step apart are easy to tell from each other.
pub fn color_of(bell: Bell) -> Text { "hsl({bell * 7 % 12 * 30},75%,72%)" }
