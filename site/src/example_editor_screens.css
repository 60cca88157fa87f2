.span { align-items: start }
