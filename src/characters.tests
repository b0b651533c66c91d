expect is_word_char(each('a', '7', 'é', '字', '\u{301}')) and not is_word_char(each(' ', '-', '('))
