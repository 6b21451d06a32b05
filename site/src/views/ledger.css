.mark { white-space: nowrap }
