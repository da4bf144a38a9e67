// What follows from the order of the words.
part of vocabulary

pub proof fn longest_come_first(words: [Word]) {
  require are_in_order(words)
  claim every j in 0..words.size {
    every i in 0..j { words[i].size >= words[j].size }
  }
}

proof fn order_is_transitive(a: Word, b: Word, c: Word) {
  claim if is_listed_before(a, b) and is_listed_before(b, c) { is_listed_before(a, c) }
}

proof fn neighbors_give_order(words: [Word]) {
  require every i in 1..words.size { is_listed_before(words[i - 1], words[i]) }
  claim are_in_order(words)

  if words.size > 1 {
    last = words.size - 1
    neighbors_give_order(words[..last])
    prove every i in 0..last { is_listed_before(words[i], words[last]) } by {
      order_is_transitive(words[i], words[last - 1], words[last])
    }
  }
}
