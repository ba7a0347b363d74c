<svg xmlns="http://www.w3.org/2000/svg" viewBox="0 0 32 32"><path fill="#e8710a" d="M9 3h13v10H9z"/><path fill="#3563d9" d="M1 16h8v4h13v-4h9v13h-9v-4H9v4H1z"/></svg>
