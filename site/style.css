@import "stet/look";
@import "./layouts.css";

@palette { color: #f0b850; gray: warm }

:root {
  color-scheme: dark;
  --radius: 12px;
  --font-sans: ui-rounded, "SF Pro Rounded", Nunito, "Trebuchet MS", system-ui, sans-serif;
  --font-heading: "Iowan Old Style", "Palatino Linotype", Palatino, Georgia, serif;
  --outline: #4a2626;
}

body { background: #241a1c; }

/* Each piglet's colors, which its drawing, its card and its name all use. */
.coat-clover { --skin: #fbbdba; --shade: #f09a9d; --marking: #ec9a9a; --kerchief: #2f7d46; }
.coat-biscuit { --skin: #f0a169; --shade: #d67c45; --marking: #cc733d; --kerchief: #2b69b3; }
.coat-truffle { --skin: #7d6b75; --shade: #5e4d58; --marking: #f7cfc8; --kerchief: #b8322e; }
.coat-dot { --skin: #f8dfd0; --shade: #66545c; --marking: #66545c; --kerchief: #b82f7e; }
.coat-pip { --skin: #f8a3b6; --shade: #e67f9b; --marking: #dd7593; --kerchief: #14787e; }
.coat-mabel { --skin: #d9c6d6; --shade: #a894b3; --marking: #a894b3; --kerchief: #6f45b0; }
.coat-otis { --skin: #d17f5f; --shade: #a85a41; --marking: #6b3a2e; --kerchief: #364168; }
.coat-fig { --skin: #b08a68; --shade: #8a6548; --marking: #edd7ae; --kerchief: #b0540c; }

/* The colors of a piglet's edges. */
.part-snout { --part: #ff8fd0; }
.part-back { --part: #ffa62e; }
.part-belly { --part: #6fd6ff; }
.part-tail { --part: #f3ead8; }

@media (prefers-reduced-motion: reduce) {
  * { animation: none !important; transition: none !important; }
}
