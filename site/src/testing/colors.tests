// What things look like in a picture of the page.
import test_tabs { TestColor }

pub fn is_wool(color: TestColor) -> Bool { color.r > 160 and color.r > color.b - 15 }

pub fn is_water(color: TestColor) -> Bool { color.g < 125 and color.b > color.g + 15 }

pub fn is_stone(color: TestColor) -> Bool { color.r < 150 and color.b < 130 }

pub fn is_grass(color: TestColor) -> Bool { color.g > color.r + 10 and color.g > color.b + 20 }

pub fn is_frost(color: TestColor) -> Bool { color.b > color.g > color.r > 60 }

pub fn is_vermilion(color: TestColor) -> Bool { color.r > 100 and color.r > color.g * 2 }

pub fn is_flame(color: TestColor) -> Bool { color.r > 248 and color.r > color.g > color.b }

pub fn is_gold(color: TestColor) -> Bool { color.r > 220 and color.g > 160 and color.b < 110 }

pub fn is_autumnal(color: TestColor) -> Bool { color.r > color.g + 20 and color.r > color.b + 20 }

pub fn is_black(color: TestColor) -> Bool { color.r < 110 and color.g < 90 and color.b < 100 }

pub fn is_spray(color: TestColor) -> Bool { color.g > 160 and color.b > 170 }

pub fn is_white(color: TestColor) -> Bool { color.g > 235 and color.b > 235 }

pub fn is_pink(color: TestColor) -> Bool { color.r > 220 and color.b > 200 and color.g < 170 }
