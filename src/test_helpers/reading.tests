// Reads an original and its copies, as the command does.
import ../guide
import ../originals
import ../outline { Outline }
import ../reconcile { Reconciled }
import ../report { Vendor }

pub type Original { pub readonly items: Outline, reader: guide.Guide }

pub fn Original.new(text: Str) -> Original {
  items = originals.read(text)
  Original { reader: guide.Guide.new(items), items }
}

pub fn Original.read_copy(self, text: Str) -> Outline { @reader.read_copy(text) }

pub fn Original.reconciled(self, copy_text: Str) -> Reconciled {
  reconcile.reconcile(@items, @read_copy(copy_text))
}

pub fn Original.vendor(self, name: Str, copy_text: Str) -> Vendor {
  Vendor { name, reconciled: @reconciled(copy_text) }
}
