.dish-text { display: grid; gap: .25rem }
p { white-space: pre-line }
.row { gap: .25rem .6rem }
