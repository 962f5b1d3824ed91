// The patches that are offered for records with locks on their own lines.
import test_tabs { BrowserTab, css, open_tab }
import ./pasting { paste }
import ./reading { sizes }

with test_tabs

fn moves(tab: BrowserTab) -> Int { tab.count(css(".order li.tinted")) }

test "one lock doesn't double the patch" {
  set_time_limit(120s)
  tab = open_tab("/")
  paste(tab, """
    struct t \{ u16 a; void *b[2]; u16 c[6]; void *d[16]; u16 e; u32 f; u32 g; u16 h; u32 i[16];
      void *j; u64 k[6]; u8 l; void *m; u32 lock ____cacheline_aligned; u16 n; u64 o; u32 p; };
    """)
  expect sizes(tab) == ["384", "288"] and moves(tab) <= 4
  tab.click("Use this order")
  expect sizes(tab) == ["320", "256"]
}

test "two locks don't triple it" {
  set_time_limit(120s)
  tab = open_tab("/")
  paste(tab, """
    struct t \{ void *a; u8 b; void *c; u32 d; void *e; u64 f; void *g;
      u32 rx ____cacheline_aligned; u32 i; void *j; u8 k[4]; u32 l[2];
      u32 tx ____cacheline_aligned; u8 n; u8 o[3]; u64 p; u32 q; u16 r; void *s; u8 t[16]; };
    """)
  tab.click("Fixed: b")
  expect sizes(tab) == ["192", "128"] and moves(tab) <= 3
  tab.click("Use this order")
  expect sizes(tab) == ["192", "96"]
}
