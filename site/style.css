@import "stet/look";

@palette { color: #e3b653 }

/* The page is a gallery after closing time. Each view has its own sheet beside it. */
.dark {
  --background: #17332f;
  --card: #112724;
  --popover: #112724;
  --border: #35544e;
  --muted-foreground: #b3c4bf;
  --muted: #20413c;
  --secondary: #2b524b;
  --accent: #284d47;
  --brass: #e3b653;
  --paper: #f6eedb;
  --ink: #2b2a33;
  --pencil: #2f6fc0;
  --highlight: #e0218a;
  --font-heading: "Iowan Old Style", "Palatino Linotype", Palatino, Georgia, serif;
}

.toasts { --toasts-inset: 3.5rem 1rem auto auto; }

svg path {
  stroke-linecap: round;
  stroke-linejoin: round;
}
