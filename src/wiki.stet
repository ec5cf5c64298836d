// The encyclopedia's content.
import server/store
import ./names { Name }

pub type SourceText = Text where it.size <= 200_000

// `revision` counts the saves of all pages together, so a later save has a higher one.
pub data Page { source: SourceText, revision: Int, editor: Text }

pub data PageIndexes { editor: store.Index<Text> }

// What a page counts for in its editor's quota besides its text, so that empty ones aren't free.
const page_overhead = 1_000

pub PageIndexes is store.Indexes<Text, Page> {
  fn add_keys(edit self, _title: Text, page: Page) {
    @editor.add_amount(page.editor, page.source.size + page_overhead)
  }
}

pub type Wiki {
  pub readonly pages: store.Table<Text, Page, store.InMemory, PageIndexes> = store.Table(),
  last_page_revision: Int = 0,
}

pub Wiki is store.Tables { may edit }

pub fn Wiki.new() -> Wiki { Wiki {} }

pub fn Wiki.save_page(edit self, title: Name, take source: SourceText, editor: Str) -> Page {
  @last_page_revision += 1
  page = Page { source, revision: @last_page_revision, editor }
  @pages.put(title, page)
  page
}

// The size of the pages that this member was the last to save.
pub fn Wiki.bytes_saved_by(self, editor: Str) -> Int { @pages.sum_by(it => it.editor, editor) }
