<svg xmlns="http://www.w3.org/2000/svg" viewBox="0 0 32 32"><circle cx="16" cy="28" r="2.6" fill="#6b5210"/><path fill="#c9982f" d="M13 1h6v3c4 1 5.5 4 6 10s2 9 5 11v2H2v-2c3-2 4.5-5 5-11s2-9 6-10z"/></svg>
