// The rule that text comes out whole and in order, with only addresses added, as claims state it.

// Whether `output` is `input` with any number of addresses put in.
pub spec fn only_adds_addresses(input: [u8], output: [u8]) -> Bool {
  decreases output.size

  last = output.last() else return input.is_empty()
  (input.last() == last and only_adds_addresses(input[..input.size - 1], output[..output.size - 1]))
    or any at in 0..output.size {
      is_address(output[at..]) and only_adds_addresses(input, output[..at])
    }
}

// Whether this is a space, and then printable ASCII in parentheses.
pub spec fn is_address(text: [u8]) -> Bool {
  text.size >= 3
    and text[0] == ' '
    and text[1] == '('
    and text[text.size - 1] == ')'
    and every at in 1..text.size { '!' <= text[at] <= '~' }
}

pub proof fn may_add_address(input: [u8], output: [u8], address: [u8]) {
  require only_adds_addresses(input, output), address.is_empty() or is_address(address)

  claim only_adds_addresses(input, output + address)
}

pub proof fn may_keep_byte(input: [u8], output: [u8], byte: u8) {
  require only_adds_addresses(input, output)

  claim only_adds_addresses(input + [byte], output + [byte])
}

pub proof fn may_join(input: [u8], output: [u8], more_input: [u8], more_output: [u8]) {
  require only_adds_addresses(input, output), only_adds_addresses(more_input, more_output)
  decreases more_output.size

  claim only_adds_addresses(input + more_input, output + more_output)

  last = more_output.last() else return
  address_start = range_list(0, more_output.size).find_where(
    at => is_address(more_output[at..]) and only_adds_addresses(more_input, more_output[..at])
  )
  if address_start is some(at) {
    may_join(input, output, more_input, more_output[..at])
    may_add_address(input + more_input, output + more_output[..at], more_output[at..])
  } else {
    (earlier_input, earlier_output) =
      (more_input[..more_input.size - 1], more_output[..more_output.size - 1])
    may_join(input, output, earlier_input, earlier_output)
    may_keep_byte(input + earlier_input, output + earlier_output, last)
  }
}
