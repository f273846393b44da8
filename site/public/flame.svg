<svg xmlns="http://www.w3.org/2000/svg" viewBox="-44 -64 88 88"><rect x="-44" y="-64" width="88" height="88" rx="18" fill="#120a08"/><path fill="#ff9d2e" d="M0-58C6-36 20-22 19-3C18 10 8 16 0 16S-18 10-19-3C-20-22-4-34 0-58Z"/><path fill="#fff3cf" d="M0-30C4-18 11-10 10 0C9 9 5 13 0 13S-9 9-10 0C-11-10-3-18 0-30Z"/></svg>
