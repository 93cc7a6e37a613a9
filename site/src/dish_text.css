.dish-text { display: grid; gap: .25rem }
.row { gap: .25rem .6rem }
