.help {
  h2, h3, p { margin: 0 0 0.5rem }
  h2 { outline: none }
  h3 { margin-top: 1rem }
  footer { display: flex; justify-content: end; margin-top: 1rem }
}
