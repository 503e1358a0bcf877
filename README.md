# furigana
Combines a Japanese phrase with its reading, and puts each part of the reading over the characters that it belongs to.
