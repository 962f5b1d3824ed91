// The structs that several files' tests paste.

pub const session = """
  struct session \{
  \tstruct session *next;
  \tbool open;\t/* set by accept */
  \t/* in jiffies */
  \tunsigned long expires;
  \t__be16 port;
  \tu64 bytes;
  \tint (*close)(struct session *, int);
  \tchar tag[3];
  };
  """

pub const peer = """
  struct peer \{
  \tspinlock_t lock;
  \tstruct list_head all, *cursor;
  \tu8 mac[ETH_ALEN];
  \tstruct list_head idle;
  \tu16 grid[2][0x3];
  };
  """

pub const ring = """
  struct ring \{
  \tu8 kind;
  \tunion \{
  \t\tu64 id;
  \t\tchar name[9];
  \t};
  \tu32 head[4] ____cacheline_aligned;
  \tu8 mode;
  \tu32 tail __aligned(2);
  };
  """
