// What the protocol's lines mean, written from README.md. Only claims use these definitions. They
// call none of the code that they judge, and spell out its limits again.
import ./grid { Shape, Terrain, is_terrain_at }

// True if the word is a whole number in this range.
spec fn is_number_in(word: [u8], low: Int, high: Int) -> Bool {
  parsed_int(word) is some(number) and low <= number <= high
}

pub spec fn is_shape_line(line: [u8]) -> Bool {
  words = line.word_list()
  words.size == 4
    and words[0] == "grid"
    and is_number_in(words[1], 1, 4096)
    and is_number_in(words[2], 1, 4096)
    and is_number_in(words[3], 1, 100_000)
    and (parsed_int(words[1]) else 0) * (parsed_int(words[2]) else 0) <= 4_194_304
}

pub spec fn gives_shape(line: [u8], shape: Shape) -> Bool {
  words = line.word_list()
  words.size == 4
    and parsed_int(words[1]) == shape.columns
    and parsed_int(words[2]) == shape.rows
    and parsed_int(words[3]) == shape.cell_meters
}

pub spec fn is_depth(word: [u8]) -> Bool { is_number_in(word, -12_000, 12_000) }

pub spec fn is_row_line(line: [u8], columns: Int) -> Bool {
  words = line.word_list()
  words.size == columns and every word in words { is_depth(word) }
}

pub spec fn gives_terrain(word: [u8], terrain: Terrain) -> Bool {
  parsed_int(word) is some(depth) and is_terrain_at(depth, terrain)
}

pub spec fn gives_row(line: [u8], row: [Terrain]) -> Bool {
  words = line.word_list()
  words.size == row.size and every i, terrain in row { gives_terrain(words[i], terrain) }
}
