// Filling in one field disturbs no other.
part of computing

proof fn other_fields_are_kept(computed: Computed, layout: Layout, before: Entry, after: Entry) {
  require layout.is_sound(),
    layout.fields.has(computed.field),
    differs_only_in(computed, before, after)

  claim if before.row is some(earlier) and after.row is some(row) {
    every field in layout.fields {
      field == computed.field or columns(row.bytes, field) == columns(earlier.bytes, field)
    }
  }
}

proof fn filling_keeps_draft(job: Job, computed: Computed, before: Entry, after: Entry) {
  require job.file.is_sound(), computed.is_declared_in(job.file)
  require is_drafted(job, before), differs_only_in(computed, before, after)

  claim is_drafted(job, after)

  other_fields_are_kept(computed, job.file.listed()[computed.layout], before, after)
}

proof fn filling_keeps_drafts(job: Job, computed: Computed, before: [Entry], after: [Entry]) {
  require job.file.is_sound(), computed.is_declared_in(job.file)
  require are_drafted(job, before), differ_only_in(computed, before, after)

  claim are_drafted(job, after)

  prove every at, entry in after { is_drafted(job, entry) } by {
    filling_keeps_draft(job, computed, before[at], entry)
  }
}
