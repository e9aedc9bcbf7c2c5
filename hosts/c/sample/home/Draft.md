A letter.
