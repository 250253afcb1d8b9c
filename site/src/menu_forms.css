.new-menu { align-items: end; max-width: 36rem }
