// Lemmas about loading a sequence's own saved form.
part of smallseq

spec fn Sequence.outline(self, bytes: [u8]) -> form_spec.Outline {
  form_spec.outline_of(bytes, @alphabet, @symbols)
}

// Does a form have this sequence's header and alphabet, and does its index pass?
spec fn Sequence.has_head(self, bytes: [u8]) -> Bool {
  outline = @outline(bytes)
  outline.is_possible()
    and outline.is_header(form_spec.part(bytes, 0, 32))
    and form_spec.is_alphabet(form_spec.part(bytes, 32, outline.entry_offset(0)), @alphabet.symbols)
    and outline.has_index(bytes, 0, outline.count())
}

// Do the blocks from `first` up to `last` pass, and read as their part of this sequence?
spec fn Sequence.has_body(self, bytes: [u8], first: Int, last: Int) -> Bool {
  outline = @outline(bytes)
  body = outline.body(bytes, first, last)
  (start, end) = (outline.start(first), outline.start(last))
  body.passes(@alphabet.symbols)
    and body.reads_as(
      @alphabet.symbols,
      form_spec.part(@symbols, start, end),
      form_spec.part(@flags(), start, end),
    )
}

spec fn Sequence.passes_whole(self, bytes: [u8]) -> Bool {
  @has_head(bytes) and @has_body(bytes, 0, @outline(bytes).count())
}

proof fn Sequence.saved_body_passes(self, bytes: [u8], first: Int, last: Int) {
  spec outline = @outline(bytes)
  spec (start, end) = (outline.start(first), outline.start(last))

  require @is_saved_as(bytes), 0 <= first <= last <= outline.count()

  claim @has_body(bytes, first, last)

  form_spec.form_has_body(bytes, @alphabet, @symbols, @flags(), first, last)
  outline.body(bytes, first, last).holding_is_passing(
    @alphabet,
    form_spec.part(@symbols, start, end),
    form_spec.part(@flags(), start, end),
  )
}

proof fn Sequence.saved_form_passes(self, bytes: [u8]) {
  require @is_saved_as(bytes), bytes.size <= 1 << 56
  claim @passes_whole(bytes)

  form_spec.form_passes(bytes, @alphabet, @symbols, @flags())
  @saved_body_passes(bytes, 0, @outline(bytes).count())
}

// ## Fetching

spec fn Source.has_header(self, header: Header) -> Bool {
  header.outline() == @original.outline(@stored) and @original.has_head(@stored)
}

// Is this source undamaged, with this header, and with these bounds for its blocks from `first` on?
spec fn Source.has_bounds(self, header: Header, first: Int, bounds: [Int]) -> Bool {
  @is_undamaged()
    and @has_header(header)
    and every i, bound in bounds { bound == header.outline().bound(@stored, first + i) }
}

proof fn every_source_has_a_head() {
  claim every source: Source {
    if source.is_undamaged() { source.original.has_head(source.stored) }
  } by {
    if source.is_undamaged() { source.original.saved_form_passes(source.stored) }
  }
}

// The bytes between a source's bounds are its blocks, and they pass.
proof fn Source.blocks_pass(self, header: Header, first: Int, bounds: [Int]) {
  spec last = first + bounds.size - 1

  require 0 <= first <= last <= header.outline().count(), header.could_be_bounds(bounds, first)

  claim if @has_bounds(header, first, bounds) {
    header.body(first, bounds, @stored[bounds[0]..bounds[bounds.size - 1]])
        == header.outline().body(@stored, first, last)
      and @original.has_body(@stored, first, last)
  } by {
    header.same_body(@stored, first, bounds)
    @original.saved_body_passes(@stored, first, last)
  }
}
