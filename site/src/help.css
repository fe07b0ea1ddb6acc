.help { width: min(34rem, 100% - 2rem) }

h2:focus { outline: none }

ol {
  margin: 0.75rem 0;
  padding-left: 1.25rem;
}

li + li { margin-top: 0.4rem }
p { margin-bottom: 0.75rem }

footer {
  margin-top: 1rem;
  text-align: right;
}
