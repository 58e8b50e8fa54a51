// Laws about several calls. This file is only here for its proofs, and users can't import it.
import ./core/legend { Legend, Prefix, unshortened }

pub proof fn a_form_expands_to_its_original(legend: Legend, identifier: Str) {
  claim legend.expand(legend.shorten(identifier)) == identifier
}

// Every legend reads an unshortened identifier as itself, and not just the one that wrote it.
pub proof fn an_unshortened_identifier_is_never_mistaken(reader: Legend, identifier: Str) {
  claim reader.expand(unshortened(identifier)) == identifier
}

pub proof fn a_web_address_is_left_as_it_is(reader: Legend, address: Str) {
  require address.starts_with("http://") or address.starts_with("https://")
  claim unshortened(address) == address and reader.expand(address) == address
}

// That includes a web address, which earlier reports put in brackets.
pub proof fn brackets_can_always_be_read(reader: Legend, identifier: Str, form: Str) {
  require form.bytes == ['<'] + identifier.bytes + ['>']
  claim reader.expand(form) == identifier
}

// A form that was written earlier means the same after more prefixes are declared.
pub fn expand_after_declaring(edit legend: Legend, identifier: Str, later: [Prefix]) -> Text {
  claim succeeds and result == identifier

  form = legend.shorten(identifier)
  for prefix in later {
    invariant legend.reads_as(form, identifier)

    legend.declare(prefix) catch _ { continue }
  }

  legend.expand(form)
}
